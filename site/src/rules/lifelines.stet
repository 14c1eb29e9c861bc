// A file's lifelines are the intact files that stand between it and being lost for good. Damage
// loses it just when it takes them all, so any mishap can be judged without another search. A file
// that has none has nothing left to lose. Files are named by their positions in the survey.
import ./heirs { good_heirs_of, has_good_heir, is_enough_for, is_heir, needs_of_heir, would_do_for }
import ./ids { Id }
import ./needs { is_usable, may_be_source, must_be_remade, needs_of, survives }
import ./search { Outcome, are_all_outcomes, is_real, outcomes_from }
import ./survey { Entry, Survey }

pub spec fn can_make(survey: Survey, source: Size, file: Entry) -> Bool {
  start = survey.entries.get(source) else return false
  is_usable(survey, start, file) and has_route(survey, start, file)
}

pub spec fn has_route(survey: Survey, source: Entry, file: Entry) -> Bool {
  any outcome: Outcome {
    is_real(survey.workshop, source.lineage.content, outcome)
      and needs_of(survey, file).are_met_by(outcome.content)
  }
}

pub spec fn has_source(survey: Survey, file: Entry) -> Bool {
  any source in 0..survey.entries.size { can_make(survey, source, file) }
}

pub spec fn is_good_heir(survey: Survey, heir: Size, file: Entry) -> Bool {
  heir < survey.entries.size
    and is_heir(survey, heir, file)
    and is_enough_for(survey, survey.entries[heir], file)
}

// Some one route from the source remakes the heir, as a copy that would do for the old file too.
pub spec fn can_make_for(survey: Survey, source: Size, heir: Entry, file: Entry) -> Bool {
  start = survey.entries.get(source) else return false
  is_usable(survey, start, heir) and any outcome: Outcome {
    is_real(survey.workshop, start.lineage.content, outcome)
      and needs_of(survey, heir).are_met_by(outcome.content)
      and would_do_for(survey, heir.holding.id, outcome.content, file)
  }
}

pub spec fn keeps_alive(survey: Survey, other: Size, heir: Size, file: Entry) -> Bool {
  newer = survey.entries.get(heir) else return false
  (other == heir and survives(survey, newer)) or can_make_for(survey, other, newer, file)
}

pub spec fn is_lifeline(survey: Survey, other: Size, at: Size) -> Bool {
  file = survey.entries.get(at) else return false
  is_intact = file.holding.condition == :intact
  is_current = survey.workshop.standing(file.lineage.content.format) == :current
  if has_good_heir(survey, file) {
    is_intact
      and (other == at or any heir in 0..survey.entries.size {
        is_good_heir(survey, heir, file) and keeps_alive(survey, other, heir, file)
      })
  } else {
    (file.holding.condition != :not_kept and can_make(survey, other, file))
      or (other == at and is_intact and (is_current or not has_source(survey, file)))
  }
}

pub spec fn are_lifelines(survey: Survey, listed: [Size], at: Size) -> Bool {
  (every other in listed { other < survey.entries.size })
    and every other in 0..survey.entries.size {
      listed.has(other) == is_lifeline(survey, other, at)
    }
}

pub spec fn takes_every_lifeline(survey: Survey, struck: [Bool], at: Size) -> Bool {
  (any other in 0..survey.entries.size { is_lifeline(survey, other, at) })
    and every other in 0..survey.entries.size {
      if is_lifeline(survey, other, at) { struck.get(other) == true }
    }
}

spec fn is_searched(survey: Survey, work: Id, outcomes: [List<Outcome>]) -> Bool {
  outcomes.size == survey.entries.size and every at, entry in survey.entries {
    if entry.work == work {
      are_all_outcomes(survey.workshop, entry.lineage.content, outcomes[at])
    }
  }
}

pub fn all_lifelines(survey: Survey) -> List<List<Size>> {
  claim result.size == survey.entries.size
  claim every at, listed in result { are_lifelines(survey, listed, at) }

  outcomes = survey.entries.map(it => outcomes_from(survey.workshop, it.lineage.content))
  List.filled_by(survey.entries.size, at => lifelines_given(survey, at, outcomes))
}

// This searches just the file's own work, so the inspector can ask at every change.
pub fn lifelines_of(survey: Survey, at: Size) -> List<Size> {
  require at < survey.entries.size
  claim are_lifelines(survey, result, at)

  work = survey.entries[at].work
  outcomes = survey.entries.map(it => if it.work == work {
    outcomes_from(survey.workshop, it.lineage.content)
  } else {
    List<Outcome>()
  })

  lifelines_given(survey, at, outcomes)
}

pub fn are_all_struck(lifelines: [Size], struck: [Bool]) -> Bool {
  proved require every at in lifelines { at < struck.size }
  claim never panics

  not lifelines.is_empty() and lifelines.all(at => struck[at])
}

fn lifelines_given(survey: Survey, at: Size, outcomes: [List<Outcome>]) -> List<Size> {
  proved require at < survey.entries.size and is_searched(survey, survey.entries[at].work, outcomes)
  claim are_lifelines(survey, result, at)

  file = survey.entries[at]
  is_intact = file.holding.condition == :intact
  heirs = good_heirs_of(survey, file)
  prove heirs.is_empty() == not has_good_heir(survey, file)
  if not heirs.is_empty() {
    if not is_intact { return [] }
    var lifelines: List<Size> = [at]
    for done, heir in heirs {
      invariant every other in 0..survey.entries.size {
        lifelines.has(other)
          == (other == at
            or any earlier in heirs[..done] { keeps_alive(survey, other, earlier, file) })
      }

      if survives(survey, survey.entries[heir]) { lifelines.push(heir) }
      lifelines.append(sources_for_heir(survey, survey.entries[heir], file, outcomes))
    }

    return lifelines
  }

  if file.holding.condition == :not_kept { return [] }
  sources = sources_for(survey, file, outcomes)

  prove sources.is_empty() == not has_source(survey, file)

  // A file that reads "To remake" is lost with its last source, even if it's intact itself.
  is_to_remake = must_be_remade(survey, file) and not sources.is_empty()
  if is_intact and not is_to_remake { sources + [at] } else { sources }
}

// Returns each file from which some route meets this one's needs.
fn sources_for(survey: Survey, file: Entry, outcomes: [List<Outcome>]) -> List<Size> {
  proved require is_searched(survey, file.work, outcomes)
  claim every at in result { at < survey.entries.size }
  claim every at in 0..survey.entries.size { result.has(at) == can_make(survey, at, file) }

  needs = needs_of(survey, file)
  var sources = List<Size>()
  for at, source in survey.entries {
    invariant every found in sources { found < at }

    proof the_search_settles_it(survey, at, file, outcomes[at])
    if may_be_source(survey, source, file)
        and outcomes[at].any(it => needs.are_met_by(it.content)) {
      sources.push(at)
    }
  }

  sources
}

// The heir may require less than the file does, so a copy has to meet the needs of both.
fn sources_for_heir(
  survey: Survey,
  heir: Entry,
  file: Entry,
  outcomes: [List<Outcome>],
) -> List<Size> {
  proved require is_searched(survey, heir.work, outcomes)
  claim every at in result { at < survey.entries.size }
  claim every at in 0..survey.entries.size {
    result.has(at) == can_make_for(survey, at, heir, file)
  }

  (own, inherited) = (needs_of(survey, heir), needs_of_heir(survey, heir.holding.id, file))
  prove every at in 0..survey.entries.size {
    can_make_for(survey, at, heir, file)
      == (can_make(survey, at, heir) and any it in outcomes[at] {
        own.are_met_by(it.content) and inherited.are_met_by(it.content)
      })
  } by {
    the_search_settles_both(survey, at, heir, file, outcomes[at])
  }

  sources_for(survey, heir, outcomes).filter(
    at => outcomes[at].any(it => own.are_met_by(it.content) and inherited.are_met_by(it.content))
  )
}

proof fn the_search_settles_it(survey: Survey, at: Size, file: Entry, outcomes: [Outcome]) {
  require at < survey.entries.size

  spec source = survey.entries[at]
  spec needs = needs_of(survey, file)

  require if source.work == file.work {
    are_all_outcomes(survey.workshop, source.lineage.content, outcomes)
  }

  claim can_make(survey, at, file)
    == (may_be_source(survey, source, file) and any it in outcomes { needs.are_met_by(it.content) })
}

proof fn the_search_settles_both(
  survey: Survey,
  at: Size,
  heir: Entry,
  file: Entry,
  outcomes: [Outcome],
) {
  require at < survey.entries.size

  spec source = survey.entries[at]

  require if source.work == heir.work {
    are_all_outcomes(survey.workshop, source.lineage.content, outcomes)
  }

  claim can_make_for(survey, at, heir, file)
    == (can_make(survey, at, heir) and any it in outcomes {
      needs_of(survey, heir).are_met_by(it.content)
        and would_do_for(survey, heir.holding.id, it.content, file)
    })
}

pub proof fn the_list_settles_it(survey: Survey, listed: [Size], struck: [Bool], at: Size) {
  require are_lifelines(survey, listed, at) and struck.size == survey.entries.size
  claim are_all_struck(listed, struck) == takes_every_lifeline(survey, struck, at)

  if listed.first() is some(first) { prove is_lifeline(survey, first, at) }
}
