// Finds all that today's conversions can make from one file, however many it takes.
import ./content { Content }
import ./conversion { Id }
import ./workshop { Workshop }

pub data Outcome { steps: List<Id>, content: Content }

// What comes of running these conversions in order, or none if one of them can't be run.
pub spec fn run(workshop: Workshop, start: Content, steps: [Id]) -> Content? {
  last = steps.last() else return start
  workshop.convert(try run(workshop, start, steps[..steps.size - 1]), last)
}

// Each outcome can really be made, and no sequence of conversions makes anything else.
pub spec fn are_all_outcomes(workshop: Workshop, start: Content, outcomes: [Outcome]) -> Bool {
  (every outcome in outcomes { is_real(workshop, start, outcome) }) and every steps: List<Id> {
    if not steps.is_empty() and run(workshop, start, steps) is some(made) { lists(outcomes, made) }
  }
}

// The search is breadth first, so the shorter ways come earlier. It ends because there are only so
// many contents, and it goes on from each of them once.
pub fn outcomes_from(workshop: Workshop, start: Content) -> List<Outcome> {
  claim are_all_outcomes(workshop, start, result)

  var outcomes = one_step_on(workshop, Outcome { steps: [], content: start })
  var explored = Set.of([start])
  var next = 0
  while next < outcomes.size {
    invariant every outcome in outcomes { is_real(workshop, start, outcome) }

    // The search has gone on from every outcome before `next`, so at the end the list is closed.
    invariant explored.has(start) and every i in 0..next { explored.has(outcomes[i].content) }
    invariant every content in explored { goes_on_from(workshop, outcomes, content) }

    outcome = copy outcomes[next]
    if not explored.has(outcome.content) {
      explored.add(outcome.content)
      outcomes.append(one_step_on(workshop, outcome))
    }

    next += 1
  }

  prove every steps: List<Id> {
    if not steps.is_empty() and run(workshop, start, steps) is some(made) { lists(outcomes, made) }
  } by {
    nothing_is_missed(workshop, start, outcomes, steps)
  }

  outcomes
}

fn one_step_on(workshop: Workshop, from: Outcome) -> List<Outcome> {
  claim goes_on_from(workshop, result, from.content)
  claim every outcome in result {
    any id, _ in workshop.conversions {
      outcome.steps == from.steps + [id] and workshop.convert(from.content, id) == outcome.content
    }
  }

  var outcomes = List<Outcome>()
  for id, _ in workshop.conversions {
    content = workshop.convert(from.content, id) else continue
    outcomes.push(Outcome { steps: from.steps + [id], content })
  }

  outcomes
}

spec fn is_real(workshop: Workshop, start: Content, outcome: Outcome) -> Bool {
  not outcome.steps.is_empty() and run(workshop, start, outcome.steps) == outcome.content
}

spec fn lists(outcomes: [Outcome], made: Content) -> Bool {
  any outcome in outcomes { outcome.content == made }
}

// All that one conversion can make from `content` is listed.
spec fn goes_on_from(workshop: Workshop, outcomes: [Outcome], content: Content) -> Bool {
  every id, _ in workshop.conversions {
    if workshop.convert(content, id) is some(made) { lists(outcomes, made) }
  }
}

// If no single step leads out of the list, no sequence of them does.
proof fn nothing_is_missed(workshop: Workshop, start: Content, outcomes: [Outcome], steps: [Id]) {
  require goes_on_from(workshop, outcomes, start)
  require every outcome in outcomes { goes_on_from(workshop, outcomes, outcome.content) }
  claim if not steps.is_empty() and run(workshop, start, steps) is some(made) {
    lists(outcomes, made)
  }

  if not steps.is_empty() {
    nothing_is_missed(workshop, start, outcomes, steps[..steps.size - 1])
  }
}
