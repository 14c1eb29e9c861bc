// Looks for ways to a copy that isn't saved as more than it holds. The main search can miss those,
// since it doesn't tell two copies apart by what they're saved as.
import ./content { Content }
import ./ids { Id }
import ./lineage { Lineage }
import ./quality { Levels }
import ./search { Outcome, is_real, run }
import ./trial_copy { TrialCopy }
import ./workshop { Workshop }

pub spec fn saved_as(workshop: Workshop, start: Levels, steps: [Id]) -> Levels {
  last = steps.last() else return start
  used = workshop.conversions.get(last) else return start
  used.looks_after(saved_as(workshop, start, steps[..steps.size - 1]))
}

// Returns what a copy would be saved as after these conversions.
pub fn looks_after(workshop: Workshop, source: Lineage, steps: [Id]) -> Levels {
  claim result == saved_as(workshop, source.looks, steps)

  var looks = source.looks
  for step in steps { looks = workshop.conversions[step].looks_after(looks) }
  looks
}

// The shorter ways come earlier. The search doesn't go on from a copy that `is_hopeless`, or it
// would try every mixture of the losses that take padding off.
pub fn unpadded_outcomes(
  workshop: Workshop,
  source: Lineage,
  is_hopeless: fn(Content) -> Bool,
) -> List<Outcome> {
  claim every outcome in result { is_real(workshop, source.content, outcome) }
  claim every it in result {
    saved_as(workshop, source.looks, it.steps) == it.content.holds
  }

  var unpadded = List<Outcome>()
  var explored: List<TrialCopy> = [
    TrialCopy { steps: [], content: source.content, looks: source.looks },
  ]
  var next = 0
  while next < explored.size {
    from = copy explored[next]
    for id, conversion in workshop.conversions {
      invariant every it in explored { run(workshop, source.content, it.steps) == it.content }
      invariant every it in explored { saved_as(workshop, source.looks, it.steps) == it.looks }
      invariant every outcome in unpadded { is_real(workshop, source.content, outcome) }
      invariant every it in unpadded {
        saved_as(workshop, source.looks, it.steps) == it.content.holds
      }

      content = workshop.convert(from.content, id) else continue
      if is_hopeless(content) { continue }
      made = TrialCopy {
        steps: from.steps + [id],
        content,
        looks: conversion.looks_after(from.looks),
      }

      if made.looks == content.holds { unpadded.push(Outcome { steps: made.steps, content }) }
      if does_as_well_as(from, made) or explored.any(it => does_as_well_as(it, made)) { continue }
      explored.push(made)
    }

    next += 1
  }

  unpadded
}

fn does_as_well_as(one: TrialCopy, other: TrialCopy) -> Bool {
  one.content.is_as_good_as(other.content) and one.is_no_more_padded_than(other)
}
