// Finds the copies that can be made from a file with no loss on the way. The other searches can
// miss those, since they go on from the richer of two files, which has more to lose.
import ./content { Content, carries }
import ./conversion { Conversion }
import ./ids { Id }
import ./lineage { Lineage, is_lossy }
import ./padding { saved_as }
import ./quality { Levels, Quality, reaches }
import ./search { run }
import ./trial_copy { TrialCopy }
import ./workshop { Workshop }

pub spec fn loses_any(workshop: Workshop, start: Content, steps: [Id]) -> Bool {
  last = steps.last() else return false
  loses_any(workshop, start, steps[..steps.size - 1])
    or (run(workshop, start, steps[..steps.size - 1]) is some(input)
      and workshop.conversions.get(last) is some(used)
      and is_lossy(used, input))
}

// The shorter ways come earlier. The search doesn't go on from a copy if it already has from one
// that holds the same, and is padded no more.
pub fn lossless_copies(workshop: Workshop, source: Lineage) -> List<TrialCopy> {
  proved require reaches(source.looks, source.content.holds)
  claim every it in result {
    not it.steps.is_empty() and is_lossless_copy(workshop, source, it)
  }

  claim every steps: List<Id> { is_covered(workshop, source, result, steps) }

  start = TrialCopy { steps: [], content: source.content, looks: source.looks }
  var found = one_step_on(workshop, source, start)
  var explored: List<TrialCopy> = [copy start]
  var next = 0
  while next < found.size {
    // Nothing is listed that loses anything.
    invariant every it in found {
      not it.steps.is_empty() and is_lossless_copy(workshop, source, it)
    }

    // As in the main search, the list is closed once the search has gone on from all of it.
    invariant explored.has(start) and every i in 0..next { lists(explored, found[i]) }
    invariant every it in explored {
      goes_on_from(workshop, found, it) and reaches(it.looks, it.content.holds)
    }

    made = copy found[next]
    if not explored.any(it => it.content == made.content and it.is_no_more_padded_than(made)) {
      explored.push(made)
      found.append(one_step_on(workshop, source, made))
    }

    next += 1
  }

  prove every steps: List<Id> { is_covered(workshop, source, found, steps) } by {
    nothing_is_missed(workshop, source, explored, found, steps)
  }

  found
}

fn one_step_on(workshop: Workshop, source: Lineage, from: TrialCopy) -> List<TrialCopy> {
  proved require is_lossless_copy(workshop, source, from)
  claim every it in result {
    not it.steps.is_empty() and is_lossless_copy(workshop, source, it)
  }

  claim goes_on_from(workshop, result, from)

  var found = List<TrialCopy>()
  for id, used in workshop.conversions {
    invariant every it in found {
      not it.steps.is_empty() and is_lossless_copy(workshop, source, it)
    }

    invariant every done, _ in workshop.conversions {
      _rest.has(done) or has_step(workshop, found, from, done)
    }

    if not keeps_all_of(used, from.content) { continue }
    content = workshop.convert(from.content, id) else continue
    found.push(TrialCopy { steps: from.steps + [id], content, looks: used.looks_after(from.looks) })
  }

  found
}

fn keeps_all_of(used: Conversion, input: Content) -> Bool {
  claim result == not is_lossy(used, input)

  reaches(used.holds_after(input.holds), input.holds)
    and input.corrections.all(correction => carries(used, correction.part))
}

pub spec fn is_lossless_copy(workshop: Workshop, source: Lineage, made: TrialCopy) -> Bool {
  run(workshop, source.content, made.steps) == made.content
    and not loses_any(workshop, source.content, made.steps)
    and saved_as(workshop, source.looks, made.steps) == made.looks
    and reaches(made.looks, made.content.holds)
}

// If these steps can be run and lose nothing, what they make is listed, or the same less padded.
pub spec fn is_covered(
  workshop: Workshop,
  source: Lineage,
  found: [TrialCopy],
  steps: [Id],
) -> Bool {
  if not steps.is_empty()
      and run(workshop, source.content, steps) is some(content)
      and not loses_any(workshop, source.content, steps) {
    looks = saved_as(workshop, source.looks, steps)
    reaches(looks, content.holds) and any it in found { stands_for(it, content, looks) }
  }
}

// What the proof needs of a listed copy: it has this content, and is only padded where a copy
// that's saved as `looks` would be too. The search itself goes by `is_no_more_padded_than`.
spec fn stands_for(made: TrialCopy, content: Content, looks: Levels) -> Bool {
  made.content == content
    and Quality.all.all(
      it => looks.of(it) > content.holds.of(it) or made.looks.of(it) == content.holds.of(it)
    )
}

spec fn lists(found: [TrialCopy], made: TrialCopy) -> Bool {
  any it in found { stands_for(it, made.content, made.looks) }
}

spec fn goes_on_from(workshop: Workshop, found: [TrialCopy], from: TrialCopy) -> Bool {
  every id, _ in workshop.conversions { has_step(workshop, found, from, id) }
}

spec fn has_step(workshop: Workshop, found: [TrialCopy], from: TrialCopy, id: Id) -> Bool {
  if workshop.conversions.get(id) is some(used)
      and workshop.convert(from.content, id) is some(content)
      and not is_lossy(used, from.content) {
    any it in found {
      it.content == content and it.looks == used.looks_after(from.looks)
    }
  }
}

proof fn nothing_is_missed(
  workshop: Workshop,
  source: Lineage,
  explored: [TrialCopy],
  found: [TrialCopy],
  steps: [Id],
) {
  require any it in explored { it.content == source.content and it.looks == source.looks }
  require every it in explored {
    goes_on_from(workshop, found, it) and reaches(it.looks, it.content.holds)
  }

  require every it in found { lists(explored, it) }
  claim is_covered(workshop, source, found, steps)

  if steps.last() is some(last)
      and run(workshop, source.content, steps[..steps.size - 1]) is some(input)
      and not loses_any(workshop, source.content, steps)
      and workshop.conversions.get(last) is some(used) {
    nothing_is_missed(workshop, source, explored, found, steps[..steps.size - 1])
    looks = saved_as(workshop, source.looks, steps[..steps.size - 1])
    prove any it in explored { stands_for(it, input, looks) }
    if explored.find_where(it => stands_for(it, input, looks)) is some(at) {
      prove has_step(workshop, found, explored[at], last)
      less_padding_does_as_well(used, input.holds, explored[at].looks, looks)
    }
  }
}

proof fn less_padding_does_as_well(used: Conversion, holds: Levels, less: Levels, more: Levels) {
  require reaches(less, holds) and reaches(more, holds)
  require every it: Quality { more.of(it) > holds.of(it) or less.of(it) == holds.of(it) }

  spec after = used.holds_after(holds)
  claim reaches(used.looks_after(more), after)
  claim every it: Quality {
    used.looks_after(more).of(it) > after.of(it) or used.looks_after(less).of(it) == after.of(it)
  }
}
