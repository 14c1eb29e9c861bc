// What it is to be lost for good, and why a file's lifelines settle that for any damage.
import ./assessment { Assessment }
import ./content { Content }
import ./heirs { follows, has_good_heir, is_enough_for, is_heir, stands_in_for, would_do_for }
import ./ids { Id, highest_id }
import ./lifelines {
  can_make, can_make_for, has_source, is_good_heir, is_lifeline, keeps_alive, takes_every_lifeline,
}
import ./needs { needs_of, survives }
import ./route { Route, works }
import ./search { Outcome, is_real }
import ./survey { Entry, Survey }

// `now` is the collection once the `struck` files are damaged. This goes by what each file reads.
pub spec fn is_lost_for_good(was: Assessment, struck: [Bool], now: Assessment, at: Size) -> Bool {
  if at >= was.verdicts.size or at >= now.verdicts.size { return false }
  match now.reads(at) {
    :beyond_reach => struck.get(at) == true or was.reads(at) != :beyond_reach
    :replaced => struck.get(at) == true and not any heir in 0..now.verdicts.size {
      is_good_heir(now.survey, heir, now.survey.entries[at]) and lives_on(now, heir, at)
    }
    else => false
  }
}

// The heir survives, or can be remade as a copy that would do for the file at `at`.
pub spec fn lives_on(now: Assessment, heir: Size, at: Size) -> Bool {
  newer = now.survey.entries.get(heir) else return false
  file = now.survey.entries.get(at) else return false
  survives(now.survey, newer)
    or (now.reads(heir) == :to_remake
      and any source in 0..now.verdicts.size { can_make_for(now.survey, source, newer, file) })
}

// The struck files were intact and are now damaged. Nothing else that decides a status has changed.
pub spec fn is_after_damage(was: Survey, struck: [Bool], now: Survey) -> Bool {
  identical(now.workshop, was.workshop)
    and struck.size == was.entries.size
    and has_same_files(was, now)
    and every at, file in was.entries {
      if struck[at] {
        file.holding.condition == :intact and now.entries[at].holding.condition == :damaged
      } else {
        now.entries[at].holding.condition == file.holding.condition
      }
    }
}

pub spec fn has_same_files(was: Survey, now: Survey) -> Bool {
  now.entries.size == was.entries.size
    and every at in 0..was.entries.size { is_same_file(was.entries[at], now.entries[at]) }
}

pub spec fn is_same_file(was: Entry, now: Entry) -> Bool {
  (asked, asks) = (was.holding.requirements, now.holding.requirements)
  now.holding.id == was.holding.id
    and now.holding.replaces == was.holding.replaces
    and (now.holding.condition == :not_kept) == (was.holding.condition == :not_kept)
    and now.work == was.work
    and now.lineage.content == was.lineage.content
    and asks.levels == asked.levels
    and asks.accepts_foreign_retouching == asked.accepts_foreign_retouching
    and every it in was.lineage.content.corrections { asks.waived.has(it) == asked.waived.has(it) }
}

pub spec fn has_distinct_files(survey: Survey) -> Bool {
  every one in 0..survey.entries.size {
    every other in 0..survey.entries.size {
      one == other or survey.entries[one].holding.id != survey.entries[other].holding.id
    }
  }
}

pub proof fn a_file_is_lost_with_its_last_lifeline(
  was: Assessment,
  struck: [Bool],
  now: Assessment,
  at: Size,
) {
  require is_after_damage(was.survey, struck, now.survey) and has_distinct_files(was.survey)
  require at < was.verdicts.size
  claim is_lost_for_good(was, struck, now, at) == takes_every_lifeline(was.survey, struck, at)

  if has_good_heir(was.survey, was.survey.entries[at]) {
    a_replaced_file_goes_with_its_heirs(was, struck, now, at)
  } else {
    any_other_goes_with_its_sources(was, struck, now, at)
  }
}

proof fn any_other_goes_with_its_sources(
  was: Assessment,
  struck: [Bool],
  now: Assessment,
  at: Size,
) {
  require is_after_damage(was.survey, struck, now.survey) and has_distinct_files(was.survey)
  require at < was.verdicts.size and not has_good_heir(was.survey, was.survey.entries[at])
  claim is_lost_for_good(was, struck, now, at) == takes_every_lifeline(was.survey, struck, at)

  heirs_stay_heirs(was.survey, now.survey, at)
  a_route_needs_a_source(was, at)
  a_route_needs_a_spared_source(was, struck, now, at)
  prove if takes_every_lifeline(was.survey, struck, at) { now.reads(at) == :beyond_reach }
}

proof fn a_replaced_file_goes_with_its_heirs(
  was: Assessment,
  struck: [Bool],
  now: Assessment,
  at: Size,
) {
  require is_after_damage(was.survey, struck, now.survey) and has_distinct_files(was.survey)
  require at < was.verdicts.size and has_good_heir(was.survey, was.survey.entries[at])
  claim is_lost_for_good(was, struck, now, at) == takes_every_lifeline(was.survey, struck, at)

  heirs_stay_heirs(was.survey, now.survey, at)
  prove every heir in 0..struck.size {
    if is_good_heir(was.survey, heir, was.survey.entries[at]) {
      lives_on(now, heir, at) == any other in 0..struck.size {
        keeps_alive(was.survey, other, heir, was.survey.entries[at]) and not struck[other]
      }
    }
  } by {
    an_heir_needs_a_spared_file(was, struck, now, heir, at)
  }

  prove is_lifeline(was.survey, at, at) == (was.survey.entries[at].holding.condition == :intact)
  prove now.reads(at) != :beyond_reach and if struck[at] { now.reads(at) == :replaced }
  prove every other in 0..struck.size {
    if struck[at] and not struck[other] and is_lifeline(was.survey, other, at) {
      any heir in 0..struck.size {
        is_good_heir(was.survey, heir, was.survey.entries[at]) and lives_on(now, heir, at)
      }
    }
  }
}

proof fn an_heir_needs_a_spared_file(
  was: Assessment,
  struck: [Bool],
  now: Assessment,
  heir: Size,
  at: Size,
) {
  require is_after_damage(was.survey, struck, now.survey) and has_distinct_files(was.survey)
  require heir < was.verdicts.size and not has_good_heir(was.survey, was.survey.entries[heir])
  require was.survey.entries[heir].holding.condition != :not_kept and at < was.verdicts.size
  claim lives_on(now, heir, at) == any other in 0..struck.size {
    keeps_alive(was.survey, other, heir, was.survey.entries[at]) and not struck[other]
  }

  heirs_stay_heirs(was.survey, now.survey, heir)
  a_route_needs_a_source(now, heir)
  prove every source in 0..struck.size {
    can_make_for(now.survey, source, now.survey.entries[heir], now.survey.entries[at])
      == (can_make_for(was.survey, source, was.survey.entries[heir], was.survey.entries[at])
        and not struck[source])
  } by {
    a_spared_source_serves_both(was.survey, struck, now.survey, source, heir, at)
  }
}

proof fn a_spared_source_serves_both(
  was: Survey,
  struck: [Bool],
  now: Survey,
  source: Size,
  heir: Size,
  at: Size,
) {
  require is_after_damage(was, struck, now) and has_distinct_files(was)
  require source < was.entries.size and heir < was.entries.size and at < was.entries.size
  claim can_make_for(now, source, now.entries[heir], now.entries[at])
    == (can_make_for(was, source, was.entries[heir], was.entries[at]) and not struck[source])

  heirs_stay_heirs(was, now, heir)
  prove is_same_file(was.entries[source], now.entries[source])
  a_copy_stays_good_enough(was, now, heir, heir)
  a_copy_stays_good_enough(was, now, heir, at)
}

proof fn a_copy_stays_good_enough(was: Survey, now: Survey, heir: Size, at: Size) {
  require has_same_files(was, now) and identical(now.workshop, was.workshop)
  require heir < was.entries.size and at < was.entries.size

  spec before = was.entries[at]
  spec after = now.entries[at]
  spec id = was.entries[heir].holding.id
  claim every made: Content {
    needs_of(now, after).are_met_by(made) == needs_of(was, before).are_met_by(made)
  }

  claim every made: Content {
    would_do_for(now, id, made, after) == would_do_for(was, id, made, before)
  }

  prove is_same_file(before, after)
  prove every later: Id {
    every earlier: Id { follows(now, later, earlier) == follows(was, later, earlier) }
  }
}

pub proof fn a_route_needs_a_source(assessment: Assessment, at: Size) {
  require at < assessment.verdicts.size
  claim (assessment.verdicts[at] is :replaceable(_))
    == has_source(assessment.survey, assessment.survey.entries[at])

  survey = assessment.survey
  file = survey.entries[at]
  prove every source in 0..survey.entries.size {
    if can_make(survey, source, file) { assessment.verdicts[at] is :replaceable(_) }
  } by {
    prove every it: Outcome {
      if is_real(survey.workshop, survey.entries[source].lineage.content, it) {
        works(survey, file, Route { source, steps: it.steps, content: it.content })
      }
    }
  }

  if assessment.verdicts[at] is :replaceable(route) {
    made = Outcome { steps: route.steps, content: route.content }
    prove is_real(survey.workshop, survey.entries[route.source].lineage.content, made)
    prove can_make(assessment.survey, route.source, assessment.survey.entries[at])
  }
}

pub proof fn a_route_needs_a_spared_source(
  was: Assessment,
  struck: [Bool],
  now: Assessment,
  at: Size,
) {
  require is_after_damage(was.survey, struck, now.survey) and has_distinct_files(was.survey)
  require at < was.verdicts.size
  claim (now.verdicts[at] is :replaceable(_)) == any source in 0..struck.size {
    can_make(was.survey, source, was.survey.entries[at]) and not struck[source]
  }

  a_route_needs_a_source(now, at)
  prove every source in 0..struck.size {
    can_make(now.survey, source, now.survey.entries[at])
      == (can_make(was.survey, source, was.survey.entries[at]) and not struck[source])
  } by {
    a_spared_source_still_serves(was.survey, struck, now.survey, source, at)
  }
}

proof fn a_spared_source_still_serves(
  was: Survey,
  struck: [Bool],
  now: Survey,
  source: Size,
  at: Size,
) {
  require is_after_damage(was, struck, now) and has_distinct_files(was)
  require source < was.entries.size and at < was.entries.size

  spec before = was.entries[at]
  spec after = now.entries[at]
  claim can_make(now, source, after) == (can_make(was, source, before) and not struck[source])

  heirs_stay_heirs(was, now, at)
  prove is_same_file(before, after) and is_same_file(was.entries[source], now.entries[source])
  prove every made: Content {
    needs_of(now, after).are_met_by(made) == needs_of(was, before).are_met_by(made)
  }
}

pub proof fn heirs_stay_heirs(was: Survey, now: Survey, at: Size) {
  require has_same_files(was, now) and at < was.entries.size
  decreases highest_id - was.entries[at].holding.id
  claim has_same_heirs(was, now, at)
  claim every heir in 0..was.entries.size {
    is_good_heir(now, heir, now.entries[at]) == is_good_heir(was, heir, was.entries[at])
  }

  prove every other in 0..was.entries.size {
    stands_in_for(now.entries[other], now.entries[at])
        == stands_in_for(was.entries[other], was.entries[at])
      and is_enough_for(now, now.entries[other], now.entries[at])
        == is_enough_for(was, was.entries[other], was.entries[at])
  } by {
    a_file_stays_good_enough(was, now, other, at)
  }

  prove every newer in 0..was.entries.size {
    if stands_in_for(was.entries[newer], was.entries[at]) { has_same_heirs(was, now, newer) }
  } by {
    heirs_stay_heirs(was, now, newer)
  }

  prove every heir: Size {
    is_heir(now, heir, now.entries[at]) == is_heir(was, heir, was.entries[at])
  }
}

pub spec fn has_same_heirs(was: Survey, now: Survey, at: Size) -> Bool {
  at < was.entries.size
    and at < now.entries.size
    and has_good_heir(now, now.entries[at]) == has_good_heir(was, was.entries[at])
    and every heir: Size {
      is_heir(now, heir, now.entries[at]) == is_heir(was, heir, was.entries[at])
    }
}

proof fn a_file_stays_good_enough(was: Survey, now: Survey, other: Size, at: Size) {
  require has_same_files(was, now) and other < was.entries.size and at < was.entries.size
  claim stands_in_for(now.entries[other], now.entries[at])
    == stands_in_for(was.entries[other], was.entries[at])
  claim is_enough_for(now, now.entries[other], now.entries[at])
    == is_enough_for(was, was.entries[other], was.entries[at])

  prove every later: Id {
    every earlier: Id { follows(now, later, earlier) == follows(was, later, earlier) }
  }
}
