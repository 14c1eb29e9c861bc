// The main search. It finds the best that today's conversions can make from one file, however many
// it takes.
import ./content { Content }
import ./ids { Id }
import ./workshop { Workshop }

pub data Outcome { steps: List<Id>, content: Content }

// What comes of running these conversions in order, or none if one of them can't be run.
pub spec fn run(workshop: Workshop, start: Content, steps: [Id]) -> Content? {
  last = steps.last() else return start
  workshop.convert(try run(workshop, start, steps[..steps.size - 1]), last)
}

// Each outcome can really be made, and no sequence of conversions makes anything better.
pub spec fn are_all_outcomes(workshop: Workshop, start: Content, outcomes: [Outcome]) -> Bool {
  (every outcome in outcomes { is_real(workshop, start, outcome) }) and every steps: List<Id> {
    if not steps.is_empty() and run(workshop, start, steps) is some(made) { lists(outcomes, made) }
  }
}

// What one conversion makes is always listed, even if something else is as good.
pub spec fn has_single_steps(workshop: Workshop, start: Content, outcomes: [Outcome]) -> Bool {
  every id, _ in workshop.conversions {
    if workshop.convert(start, id) is some(made) {
      any outcome in outcomes { outcome.steps == [id] and outcome.content == made }
    }
  }
}

// The search is breadth first, so the shorter ways come earlier. It doesn't go on from a content if
// it already has from one that's as good, or it would try every mixture of losses. It ends because
// there are only so many contents.
pub fn outcomes_from(workshop: Workshop, start: Content) -> List<Outcome> {
  claim are_all_outcomes(workshop, start, result)
  claim has_single_steps(workshop, start, result)

  var outcomes = one_step_on(workshop, Outcome { steps: [], content: start })
  var explored: List<Content> = [start]
  var next = 0
  while next < outcomes.size {
    // Nothing is listed that can't be made.
    invariant every outcome in outcomes { is_real(workshop, start, outcome) }

    // The search has gone on from every outcome before `next`, or from one that's as good, so at
    // the end the list is closed.
    invariant explored.has(start) and every i in 0..next {
      any content in explored { content.is_as_good_as(outcomes[i].content) }
    }

    // To have gone on from a content is to have tried every conversion on it.
    invariant every content in explored { goes_on_from(workshop, outcomes, content) }

    // The single steps are listed first, and nothing is ever taken off.
    invariant has_single_steps(workshop, start, outcomes)

    outcome = copy outcomes[next]
    if not explored.any(content => content.is_as_good_as(outcome.content)) {
      explored.push(outcome.content)
      outcomes.append(one_step_on(workshop, outcome))
    }

    next += 1
  }

  prove every steps: List<Id> {
    if not steps.is_empty() and run(workshop, start, steps) is some(made) { lists(outcomes, made) }
  } by {
    nothing_is_missed(workshop, start, explored, outcomes, steps)
  }

  outcomes
}

fn one_step_on(workshop: Workshop, from: Outcome) -> List<Outcome> {
  claim goes_on_from(workshop, result, from.content)
  claim if from.steps.is_empty() { has_single_steps(workshop, from.content, result) }
  claim every outcome in result {
    any id, _ in workshop.conversions {
      outcome.steps == from.steps + [id] and workshop.convert(from.content, id) == outcome.content
    }
  }

  var outcomes = List<Outcome>()
  for id, _ in workshop.conversions {
    invariant every done, _ in workshop.conversions {
      if not _rest.has(done) and workshop.convert(from.content, done) is some(made) {
        any outcome in outcomes {
          outcome.steps == from.steps + [done] and outcome.content == made
        }
      }
    }

    content = workshop.convert(from.content, id) else continue
    outcomes.push(Outcome { steps: from.steps + [id], content })
  }

  outcomes
}

pub spec fn is_real(workshop: Workshop, start: Content, outcome: Outcome) -> Bool {
  not outcome.steps.is_empty() and run(workshop, start, outcome.steps) == outcome.content
}

spec fn lists(outcomes: [Outcome], made: Content) -> Bool {
  any outcome in outcomes { outcome.content.is_as_good_as(made) }
}

// All that one conversion can make from `content` is listed, or something as good is.
spec fn goes_on_from(workshop: Workshop, outcomes: [Outcome], content: Content) -> Bool {
  every id, _ in workshop.conversions {
    if workshop.convert(content, id) is some(made) { lists(outcomes, made) }
  }
}

// If no single step leads out of the list, no sequence of them does.
proof fn nothing_is_missed(
  workshop: Workshop,
  start: Content,
  explored: [Content],
  outcomes: [Outcome],
  steps: [Id],
) {
  require explored.has(start)
  require every content in explored { goes_on_from(workshop, outcomes, content) }
  require every outcome in outcomes {
    any content in explored { content.is_as_good_as(outcome.content) }
  }

  claim if not steps.is_empty() and run(workshop, start, steps) is some(made) {
    lists(outcomes, made)
  }

  if steps.last() is some(last) and run(workshop, start, steps[..steps.size - 1]) is some(input) {
    nothing_is_missed(workshop, start, explored, outcomes, steps[..steps.size - 1])
    prove any content in explored { content.is_as_good_as(input) }
    if explored.find_where(content => content.is_as_good_as(input)) is some(at) {
      a_better_input_does_as_well(workshop, explored[at], input, last)
    }
  }
}

proof fn a_better_input_does_as_well(workshop: Workshop, better: Content, input: Content, id: Id) {
  require better.is_as_good_as(input)
  claim if workshop.convert(input, id) is some(made) {
    workshop.convert(better, id) is some(rival) and rival.is_as_good_as(made)
  }
}
