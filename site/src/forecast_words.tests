import ./rules/fixtures { archive_of, duplicate, made, original, shrink, small_workshop }
import ./rules/holding { Holding }
import ./rules/workshop { Place }

// The original has two heirs in its own place, and all that's kept elsewhere is a small copy.
fn reason_if_lowered(lowered: [Size]) -> Text {
  var workshop = small_workshop()
  workshop.places[1] = Place { name: "Here" }
  workshop.places[2] = Place { name: "Elsewhere" }
  var files: List<Holding> = [
    Holding { ..original(1), place: 1 },
    Holding { ..made(2, 1, duplicate), replaces: 1, place: 1 },
    Holding { ..made(3, 1, duplicate), replaces: 1, place: 1 },
    Holding { ..made(4, 1, shrink), place: 2 },
  ]

  for at in lowered {
    files[at].requirements.levels.resolution = 2
    files[at].requirements.levels.detail = 2
  }

  archive = archive_of(files, workshop: workshop)
  lost = sections(archive, Exposure.of(Survey.of(archive)), 1)[1]
  lost.lines[0].notes.join("\n")
}

test "a lost file's reason says what would become of each of its heirs" {
  expect reason_if_lowered([])
    == "It’s been replaced, but its heirs File 2 and File 3 would be of no use, and couldn’t be remade."
  expect reason_if_lowered([1])
    == "It’s been replaced, but its heir File 3 would be of no use, and couldn’t be remade. Its heir File 2 would be of no use, and a new copy of it would fall short of this file’s requirements."
  expect reason_if_lowered([1, 2])
    == "It’s been replaced, but its heirs File 2 and File 3 would be of no use, and a new copy of each would fall short of this file’s requirements."
}
