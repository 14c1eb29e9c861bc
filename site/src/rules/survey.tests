import ./conversion { Conversion }
import ./fixtures {
  archive_of, duplicate, keeps, made, original, read_text, scan, shrink, small_workshop, upscale,
}
import ./holding { HandWork }
import ./lineage { DroppedCorrection, Loss }
import ./quality { ByQuality, Levels }

fn as_master(holding: Holding) -> Holding { Holding { ..holding, is_master: true } }

test "a loss is carried down through an upscale and a faithful copy" {
  files = [original(1), made(2, 1, shrink), made(3, 2, upscale), made(4, 3, duplicate)]
  last = Survey.of(archive_of(files)).entries[3]
  expect last.ancestors == [0, 1, 2] and last.work == 1
  expect last.lineage.looks == scan
  expect last.lineage.content.holds == Levels { ..scan, resolution: 2, detail: 2 }
  expect last.lineage.losses == [
    Loss { quality: :resolution, from: 5, to: 2, at: 2 },
    Loss { quality: :detail, from: 3, to: 2, at: 2 },
  ]
}

test "only a master with a loss behind it is flagged" {
  files = [
    original(1),
    as_master(made(2, 1, duplicate)),
    as_master(made(3, 1, shrink)),
    as_master(made(4, 3, upscale)),
    made(5, 3, upscale),
  ]
  flags = Survey.of(archive_of(files)).entries.map(it => it.is_false_master())
  expect flags == [false, false, true, true, false]
}

test "text that's read again is new, and the loss of the old text and its proofreading stands" {
  var workshop = small_workshop()
  workshop.conversions[7] = Conversion {
    name: "Strip",
    effects: ByQuality { ..keeps, text: :discard },
  }

  proofread = Holding { ..made(2, 1, read_text), hand_work: HandWork { text: "" } }
  files = [original(1), proofread, made(3, 2, 7), made(4, 3, read_text)]
  last = Survey.of(archive_of(files, workshop: workshop)).entries[3].lineage
  expect last.content.holds.text == 1 and last.has_lost(:text)
  expect last.content.corrections.is_empty()
  expect last.dropped
    == [DroppedCorrection { correction: Correction { file: 2, part: :text }, at: 3 }]
}

type Rung = Int where 1 <= it <= 5
type Resize = down_to(Rung) | up_to(Rung)

test "however a line is resized, it holds the least that it was ever reduced to" (
  line: List<Resize>,
) {
  var workshop = small_workshop(), files: List<Holding> = [original(1)]
  var least = 5, apparent = 5
  for at, resize in line {
    match resize {
      :down_to(rung) => (least, apparent) = (min(least, rung), min(apparent, rung))
      :up_to(rung) => apparent = max(apparent, rung)
    }

    resolution: conversion.Effect = match resize {
      :down_to(rung) => :reduce(rung)
      :up_to(rung) => :pad(rung)
    }

    workshop.conversions[at + 10] = Conversion {
      name: "Resize",
      effects: ByQuality { ..keeps, resolution },
    }

    files.push(as_master(made(at + 2, at + 1, at + 10)))
  }

  last = Survey.of(archive_of(files, workshop: workshop)).entries[line.size]
  expect last.lineage.content.holds.resolution == least
    and last.lineage.looks.resolution == apparent
  expect last.lineage.peak(:resolution) == 5 and last.is_false_master() == (least < 5)
}

test "a master that has lost only its proofreading is flagged" {
  var workshop = small_workshop()
  workshop.conversions[7] = Conversion {
    name: "Add text",
    effects: ByQuality { ..keeps, text: :add },
  }

  proofread = as_master(Holding { ..made(2, 1, 7), hand_work: HandWork { text: "" } })
  files = [original(1), proofread, as_master(made(3, 2, 7))]
  flags = Survey.of(archive_of(files, workshop: workshop)).entries.map(it => it.is_false_master())
  expect flags == [false, false, true]
}
