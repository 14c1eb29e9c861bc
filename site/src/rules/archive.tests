import ./fixtures {
  archive_of, duplicate, jpeg, made, original, scan, shrink, small_workshop, tiff,
}
import ./holding { Capture }
import ./quality { Levels }

fn fits(holdings: List<Holding>) -> Bool { Archive.of(small_workshop(), holdings) is not none }

test "a copy needs an earlier source and a known conversion" {
  expect fits([]) and fits([original(1), made(2, 1, shrink)])
  expect not fits([made(2, 1, shrink), original(1)])
  expect not fits([original(1), made(2, 7, shrink)])
  expect not fits([original(1), made(2, 1, 99)])
}

test "no file descends from itself, replaces itself or shares an id" {
  expect not fits([made(1, 1, duplicate)])
  expect not fits([made(1, 2, duplicate), made(2, 1, duplicate)])
  expect not fits([Holding { ..original(1), replaces: 1 }])
  expect not fits([original(1), original(1)])
}

test "a level has to be on its quality's ladder" {
  capture = Capture { format: tiff, levels: Levels { ..scan, text: 3 } }
  expect not fits([Holding { ..original(1), origin: :captured(capture) }])
}

test "a format can't go while a conversion names it" {
  var workshop = small_workshop()
  _ = workshop.formats.swap_remove(jpeg)
  expect Archive.of(workshop, []) is none
}

test "a file's place has to be a known one" {
  expect not fits([Holding { ..original(1), place: 9 }])
}

test "an archive reads back from JSON, unless it has been broken" {
  archive = archive_of([original(1), made(2, 1, shrink)])
  text = json.encode(archive)
  expect json.try_decode<Archive>(text) == archive
  expect json.try_decode<Archive>(text.replace(`"source":1`, `"source":2`)) is none
}
