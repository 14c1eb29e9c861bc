// Looks for ways to a copy that isn't saved as more than it holds. The main search can miss those,
// since it doesn't tell two copies apart by what they're saved as.
import ./content { Content }
import ./conversion { Id }
import ./lineage { Lineage }
import ./quality { Levels, Quality }
import ./search { Outcome, is_real, run }
import ./workshop { Workshop }

pub data Saved { steps: List<Id>, content: Content, looks: Levels }

pub spec fn saved_as(workshop: Workshop, start: Levels, steps: [Id]) -> Levels {
  last = steps.last() else return start
  used = workshop.conversions.get(last) else return start
  used.looks_after(saved_as(workshop, start, steps[..steps.size - 1]))
}

// Returns what a copy would be saved as after these conversions.
pub fn looks_after(workshop: Workshop, source: Lineage, steps: [Id]) -> Levels {
  claim result == saved_as(workshop, source.looks, steps)

  var looks = source.looks
  for step in steps { looks = workshop.conversions[step].looks_after(looks) }
  looks
}

// The shorter ways come earlier. The search doesn't go on from a copy that `is_hopeless`, or it
// would try every mixture of the losses that take padding off.
pub fn unpadded_outcomes(
  workshop: Workshop,
  source: Lineage,
  is_hopeless: fn(Content) -> Bool,
) -> List<Outcome> {
  claim every outcome in result { is_real(workshop, source.content, outcome) }
  claim every it in result {
    saved_as(workshop, source.looks, it.steps) == it.content.holds
  }

  var unpadded = List<Outcome>()
  var explored: List<Saved> = [Saved { steps: [], content: source.content, looks: source.looks }]
  var next = 0
  while next < explored.size {
    from = copy explored[next]
    for id, conversion in workshop.conversions {
      invariant every it in explored { run(workshop, source.content, it.steps) == it.content }
      invariant every it in explored { saved_as(workshop, source.looks, it.steps) == it.looks }
      invariant every outcome in unpadded { is_real(workshop, source.content, outcome) }
      invariant every it in unpadded {
        saved_as(workshop, source.looks, it.steps) == it.content.holds
      }

      content = workshop.convert(from.content, id) else continue
      if is_hopeless(content) { continue }
      made = Saved { steps: from.steps + [id], content, looks: conversion.looks_after(from.looks) }
      if made.looks == content.holds { unpadded.push(Outcome { steps: made.steps, content }) }
      if from.does_as_well_as(made) or explored.any(it => it.does_as_well_as(made)) { continue }
      explored.push(made)
    }

    next += 1
  }

  unpadded
}

// Whatever steps leave the other unpadded would leave this one so too, and as good. How far a
// quality is padded doesn't matter, but one that a copy hasn't got at all can't be padded.
fn Saved.does_as_well_as(self, other: Saved) -> Bool {
  @content.is_as_good_as(other.content)
    and Quality.all.all(quality => if other.looks.of(quality) == 0 {
      @looks.of(quality) == 0
    } else {
      other.is_padded_in(quality) or not @is_padded_in(quality)
    })
}

fn Saved.is_padded_in(self, quality: Quality) -> Bool {
  @looks.of(quality) > @content.holds.of(quality)
}
