import ./content { Correction, Part }
import ./fixtures {
  archive_of, corrected, damaged, duplicate, jpeg, keeps, made, original, png, read_text, shrink,
  small_workshop, thumbnail, tiff, to_png, upscale,
}
import ./conversion { Conversion }
import ./holding { Holding }
import ./quality { ByQuality }
import ./workshop { Workshop }

// Words each verdict as the source's id and the steps, which are easy to compare.
fn judge(files: List<Holding>, workshop: Workshop = small_workshop()) -> List<Text> {
  verdicts_of(Survey.of(archive_of(files, workshop: workshop))).map(verdict => match verdict {
    :replaceable(route) => "{files[route.source].id}: {step_names(workshop, route)}"
    :falls_short(route) => "only {files[route.source].id}: {step_names(workshop, route)}"
    :no_route => "no route"
    :no_source => "no source"
  })
}

fn step_names(workshop: Workshop, route: Route) -> Text {
  route.steps.map(id => workshop.conversions[id].name).join(", ")
}

test "a small copy can be remade from its master, but not the other way round" {
  expect judge([original(1), made(2, 1, shrink)]) == ["only 2: Upscale", "1: Shrink"]
}

test "another work's scan is no source, and nor is a damaged file" {
  expect judge([original(1), original(2)]) == ["no source", "no source"]
  expect judge([damaged(original(1)), made(2, 1, shrink)])[1] == "no source"
}

test "a damaged original comes back from a faithful copy" {
  expect judge([damaged(original(1)), made(2, 1, shrink), made(3, 1, duplicate)])[0]
    == "3: Duplicate"
}

test "a false master is remade from the true one, and not as it was first made" {
  expect judge([original(1), made(2, 1, shrink), made(3, 2, upscale)])[2] == "1: Duplicate"
}

test "a thumbnail is remade as a thumbnail, by way of a file that has gone if need be" {
  expect judge([original(1), made(2, 1, shrink), made(3, 2, thumbnail)])[2] == "2: Thumbnail"
  expect judge([original(1), damaged(made(2, 1, shrink)), made(3, 2, thumbnail)])[2]
    == "1: Shrink, Thumbnail"
}

test "a step is a plain copy by what it does to the file, whatever its conversion is named" {
  // "To PNG" keeps everything, so it's a plain copy of a PNG and of nothing else.
  var workshop = small_workshop()
  workshop.conversions[duplicate].is_available = false
  workshop.conversions[to_png].reads = []
  files = [original(1), made(2, 1, to_png), made(3, 2, to_png), made(4, 1, to_png)]
  expect judge(files, workshop: workshop)[1..] == ["3: To PNG", "2: To PNG", "1: To PNG"]

  // A limit that takes nothing from this file still doesn't keep the quality.
  workshop.conversions[to_png].effects.color = :reduce(4)
  expect judge(files, workshop: workshop)[1..] == ["1: To PNG", "1: To PNG", "1: To PNG"]
}

test "a conversion that's no longer available is no route" {
  var workshop = small_workshop()
  workshop.conversions[shrink].is_available = false
  expect judge([original(1), made(2, 1, shrink)], workshop: workshop)[1] == "no route"
}

test "hand corrections come back only from a file that carries them" {
  proofread = corrected(made(2, 1, read_text), :text)
  expect judge([original(1), proofread])[1] == "only 1: Read text"
  expect judge([original(1), proofread, made(3, 2, duplicate)])[1] == "3: Duplicate"

  // The same work done on another file isn't the same corrections.
  expect judge([original(1), proofread, corrected(made(3, 1, read_text), :text)])[1]
    == "only 1: Read text"
}

test "a retouched small copy and a sharp plain one don't add up to a retouched sharp one" {
  files = [original(1), damaged(corrected(made(2, 1, duplicate), :image)), made(3, 2, shrink)]
  expect judge(files)[1] == "only 1: Duplicate"
}

test "the officer's requirements decide, whether they're lower or higher" {
  var files = [original(1), made(2, 1, shrink), corrected(made(3, 1, read_text), :text)].list()
  files[0].requirements.levels.resolution = 2
  files[0].requirements.levels.detail = 2
  files[1].requirements.levels.resolution = 3
  files[2].requirements.waived = [Correction { file: 3, part: :text }]
  expect judge(files) == ["2: Upscale", "only 1: Shrink", "1: Read text"]
}

test "an obsolete file moves to its successor from the best source, which may be itself" {
  var workshop = small_workshop()
  workshop.formats[jpeg].standing = :obsolete
  expect judge([original(1), made(2, 1, shrink)], workshop: workshop)[1] == "1: To PNG"
  orphan = [damaged(original(1)), made(2, 1, shrink)]
  expect judge(orphan, workshop: workshop)[1] == "2: To PNG"
  workshop.formats[jpeg].standing = :unreadable
  expect judge(orphan, workshop: workshop)[1] == "no source"
}

fn accepting(file: Holding) -> Holding {
  var accepted = file
  accepted.requirements.accepts_foreign_retouching = true
  accepted
}

test "foreign retouching is an obstacle until it's accepted, and other corrections never are" {
  retouched = corrected(made(2, 1, duplicate), :image)
  expect judge([original(1), retouched])[0] == "only 2: Duplicate"
  expect judge([accepting(original(1)), retouched])[0] == "2: Duplicate"
  expect judge([original(1), accepting(retouched)])[0] == "only 2: Duplicate"
  for part in [Part.text, :contents] {
    expect judge([original(1), corrected(made(2, 1, duplicate), part)])[0] == "2: Duplicate"
  }
}

test "a file's own retouching isn't foreign, but more on top of it is" {
  files = [original(1), corrected(made(2, 1, duplicate), :image), made(3, 2, duplicate)]
  expect judge(files)[1..] == ["3: Duplicate", "2: Duplicate"]
  expect judge([files[0], files[1], corrected(files[2], :image)])[1] == "only 3: Duplicate"
}

test "each foreign retouching leaves a route one rung short, unless it's accepted" {
  // File 2 is two rungs short, and each later file has one more retouching than the last.
  var workshop = small_workshop()
  workshop.conversions[shrink].writes = none
  workshop.conversions[shrink].effects.resolution = :reduce(4)
  nearest = [1, 2, 3].map(count => {
    var files: List<Holding> = [original(1), made(2, 1, shrink)]
    for id in 3..3 + count {
      file = corrected(made(id, if id == 3 { 1 } else { id - 1 }, duplicate), :image)
      files.push(if id < 2 + count { damaged(file) } else { file })
    }

    // No route gives text, so each of them falls short.
    files[0].requirements.levels.text = 1
    strict = judge(files, workshop: workshop)[0]
    files[0] = accepting(files[0])
    (strict, judge(files, workshop: workshop)[0])
  })

  expect nearest.map(it => it.0) == ["only 3: Duplicate", "only 4: Duplicate", "only 2: Duplicate"]
  expect nearest[2].1 == "only 5: Duplicate"
}

test "less foreign retouching breaks a tie, after the copy's quality and the file's own corrections" {
  lost = accepting(damaged(original(1)))
  once = corrected(made(2, 1, duplicate), :image)
  expect judge([lost, once, made(3, 1, shrink)])[0] == "2: Duplicate"

  // The retouched file is a step nearer, and its route ends with the file's own conversion.
  small = accepting(damaged(made(4, 1, shrink)))
  var workshop = small_workshop()
  workshop.conversions[upscale].reads = [png]
  workshop.conversions[upscale].effects = keeps
  expect judge([lost, once, made(3, 1, to_png), small], workshop: workshop)[3]
    == "3: Upscale, Shrink"

  var waived = accepting(damaged(once))
  waived.requirements.waived = [Correction { file: 2, part: :image }]
  expect judge([original(1), waived, corrected(made(3, 2, duplicate), :image)])[1] == "3: Duplicate"
}

test "hand corrections that aren't required are still kept where they can be" {
  var proofread = corrected(made(2, 1, read_text), :text)
  proofread.requirements.waived = [Correction { file: 2, part: :text }]
  expect judge([original(1), proofread, made(3, 2, duplicate)])[1] == "3: Duplicate"
}

test "of two sources that hold as much, one that isn't padded wins, and then a current one" {
  var workshop = small_workshop()
  lost = damaged(made(5, 1, shrink))
  workshop.conversions[shrink].reads = []
  files = [
    damaged(original(1)),
    damaged(made(2, 1, shrink)),
    made(3, 2, upscale),
    made(4, 2, to_png),
    lost,
  ]
  expect judge(files, workshop: workshop)[4] == "4: Shrink"

  twins = [original(1), made(2, 1, to_png), damaged(made(3, 1, shrink))]
  expect judge(twins, workshop: workshop)[2] == "1: Shrink"
  workshop.formats[tiff].standing = :obsolete
  expect judge(twins, workshop: workshop)[2] == "2: Shrink"
}

// The small file is all that survives, and the master was first made from it by an upscale.
fn upscaled_master(is_master: Bool = true) -> List<Holding> {
  [damaged(original(1)), made(2, 1, shrink), damaged(Holding { ..made(3, 2, upscale), is_master })]
}

test "a master takes a longer way that pads nothing, and any other file is remade as it was" {
  var workshop = small_workshop()
  workshop.conversions[7] = Conversion {
    name: "To TIFF",
    reads: [png],
    writes: tiff,
    effects: keeps,
  }

  expect judge(upscaled_master(), workshop: workshop)[2] == "2: To PNG, To TIFF"
  expect judge(upscaled_master(is_master: false), workshop: workshop)[2] == "2: Upscale"
}

test "a master's backup is passed over for a way that pads nothing, and any other file's isn't" {
  var workshop = small_workshop()
  workshop.conversions[7] = Conversion { name: "To TIFF", writes: tiff, effects: keeps }
  routes = [true, false].map(is_master => {
    files = upscaled_master(is_master: is_master) + [made(4, 3, duplicate)]
    judge(files, workshop: workshop)[2]
  })

  expect routes == ["2: To TIFF", "4: Duplicate"]
}

// The file with text is better in every way, so the main search never goes on from the one without.
test "a master's route doesn't add text only to lose it, even if that way is found first" {
  var workshop = small_workshop()
  workshop.conversions = Map()
  (adds, drops) = (ByQuality { ..keeps, text: :add }, ByQuality { ..keeps, text: :discard })
  workshop.conversions[1] = Conversion { name: "Read", reads: [tiff], writes: png, effects: adds }
  workshop.conversions[2] = Conversion { name: "Wrap", reads: [tiff], writes: png, effects: keeps }
  workshop.conversions[3] = Conversion { name: "Pack", reads: [png], writes: jpeg, effects: drops }
  routes = [true, false].map(is_master => {
    files = [original(1), damaged(Holding { ..made(2, 1, 3), is_master })]
    judge(files, workshop: workshop)[1]
  })

  expect routes == ["1: Wrap, Pack", "1: Read, Pack"]
}

test "a master's route may take the padding off again, but not at the cost of what it holds" {
  routes = [2, 1].map(level => {
    var workshop = small_workshop()
    effects = ByQuality { ..keeps, resolution: :reduce(level), detail: :reduce(2) }
    workshop.conversions[7] = Conversion { name: "Deflate", reads: [tiff], effects }
    judge(upscaled_master(), workshop: workshop)[2]
  })

  expect routes == ["2: Upscale, Deflate", "2: Upscale"]
}
