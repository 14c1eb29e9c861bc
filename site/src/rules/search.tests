import ./conversion { Conversion }
import ./drawn
import ./quality { Level, Quality }
import ./fixtures {
  alto, duplicate, jpeg, keeps, png, read_text, scan, shrink, small_workshop, thumbnail, tiff,
}

const master = Content { format: tiff, holds: scan }

test "the first way to each thing is the shortest" {
  outcomes = outcomes_from(small_workshop(), master)
  expect outcomes.first_where(it => it.content == master)?.steps == [duplicate]
  expect outcomes.first_where(it => it.content.format == alto)?.steps == [read_text]
  expect outcomes.first_where(it => it.content.holds.resolution == 1)?.steps == [shrink, thumbnail]
}

test "nothing comes of a format that no conversion reads" {
  var workshop = small_workshop()
  workshop.conversions[duplicate].reads = [tiff, jpeg]
  expect outcomes_from(workshop, Content { ..master, format: png }).is_empty()
}

type Reductions = List<(Quality, Level)> where it.size <= 12

// A poorer copy in the same format is never a better place to go on from. So such a conversion may
// end any route, but mustn't multiply the routes that there are to try.
test "each conversion that only loses quality adds at most one outcome to each that there was" (
  seed: u32,
  reductions: Reductions,
) {
  var workshop = drawn.collection(seed).workshop
  before = outcomes_from(workshop, master).size
  for at, (quality, level) in reductions {
    var tool = Conversion { name: "Reduce", effects: keeps }
    tool.effects.of(quality) = :reduce(level)
    workshop.conversions[100 + at] = tool
  }

  expect outcomes_from(workshop, master).size <= before + (before + 1) * reductions.size
}
