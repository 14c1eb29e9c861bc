// What's proved of every verdict, said of all the routes that there are. None of this is run.
import ./content { Content }
import ./needs { Needs, may_be_source, needs_of }
import ./quality { shortfall }
import ./ranking { gap, merit, ties }
import ./rivals { are_main_routes }
import ./route { Route, is_unpadded, makes_unflagged_master, restores, works }
import ./survey { Entry, Survey }
import ./verdict { Verdict }

// A file is replaceable just when some route meets its needs, and then no such route gives a copy
// that's nearer to what the file appears to be.
pub spec fn is_right(survey: Survey, file: Entry, verdict: Verdict) -> Bool {
  needs = needs_of(survey, file)
  (if verdict is :replaceable(route) {
    works(survey, file, route) and needs.are_met_by(route.content)
  })
    and every route: Route {
      if works(survey, file, route) and needs.are_met_by(route.content) {
        verdict is :replaceable(chosen)
          and shortfall(chosen.content.holds, file.lineage.looks)
            <= shortfall(route.content.holds, file.lineage.looks)
      }
    }
}

// If a file isn't replaceable, the verdict gives the true reason, and a route that none is nearer
// than.
pub spec fn is_explained(survey: Survey, file: Entry, verdict: Verdict) -> Bool {
  needs = needs_of(survey, file)
  has_source = any source in survey.entries { may_be_source(survey, source, file) }
  (if verdict is :falls_short(nearest) {
    works(survey, file, nearest) and needs.accepts_format(nearest.content.format)
  })
    and (if verdict == :no_route { has_source })
    and (if verdict == :no_source { not has_source })
    and every route: Route {
      if works(survey, file, route) and needs.accepts_format(route.content.format) {
        verdict is :replaceable(_)
          or (verdict is :falls_short(nearest)
            and gap(needs, nearest.content) <= gap(needs, route.content))
      }
    }
}

// If the file can be restored from a backup then it is, unless another route outdoes that.
pub spec fn prefers_restoring(survey: Survey, file: Entry, verdict: Verdict) -> Bool {
  every backup: Route {
    if works(survey, file, backup)
        and restores(survey, file, backup)
        and needs_of(survey, file).are_met_by(backup.content) {
      verdict is :replaceable(chosen)
        and (restores(survey, file, chosen) or outdoes(survey, file, chosen, backup))
    }
  }
}

// The route gives a better copy than its rival does, or as good a master without the padding.
pub spec fn outdoes(survey: Survey, file: Entry, route: Route, rival: Route) -> Bool {
  short = shortfall(route.content.holds, file.lineage.looks)
  rival_short = shortfall(rival.content.holds, file.lineage.looks)
  short < rival_short
    or (short == rival_short
      and file.holding.is_master
      and is_unpadded(survey, route)
      and not is_unpadded(survey, rival))
}

// A master's route only makes a false one if it restores a backup, or if all its equals do too.
pub spec fn avoids_the_flag(survey: Survey, file: Entry, verdict: Verdict) -> Bool {
  if verdict is :replaceable(chosen) | :falls_short(chosen) {
    is_only_flagged_if_all_are(survey, file, needs_of(survey, file), chosen)
  }
}

pub spec fn is_only_flagged_if_all_are(
  survey: Survey,
  file: Entry,
  needs: Needs,
  chosen: Route,
) -> Bool {
  if file.holding.is_master
      and not makes_unflagged_master(survey, chosen)
      and not restores(survey, file, chosen) {
    every rival: Route {
      not is_unflagged_rival(survey, file, needs, rival, chosen.content)
    }
  }
}

pub spec fn is_unflagged_rival(
  survey: Survey,
  file: Entry,
  needs: Needs,
  rival: Route,
  best: Content,
) -> Bool {
  works(survey, file, rival)
    and ties(file, needs, rival.content, best)
    and makes_unflagged_master(survey, rival)
}

// The same promises, apart from the one about the flag, for a route that's yet to be made a
// verdict.
pub spec fn is_best_route(survey: Survey, file: Entry, best: Route?) -> Bool {
  needs = needs_of(survey, file)
  chosen = best else return every route: Route {
    not (works(survey, file, route) and needs.accepts_format(route.content.format))
  }

  verdict: Verdict = if needs.are_met_by(chosen.content) {
    :replaceable(chosen)
  } else {
    :falls_short(chosen)
  }

  is_right(survey, file, verdict)
    and is_explained(survey, file, verdict)
    and prefers_restoring(survey, file, verdict)
}

// No route that the main search leaves out would do better.
pub proof fn the_best_that_is_found_is_best(
  survey: Survey,
  file: Entry,
  routes: [Route],
  best: Route,
) {
  spec needs = needs_of(survey, file)

  require are_main_routes(survey, file, needs, routes) and routes.has(best)
  require needs.are_met_by(best.content)
    or every found in routes { gap(needs, best.content) <= gap(needs, found.content) }
  require every found in routes {
    if needs.are_met_by(found.content) {
      needs.are_met_by(best.content)
        and (merit(file, best.content), not restores(survey, file, best))
          <= (merit(file, found.content), not restores(survey, file, found))
    }
  }

  claim is_best_route(survey, file, best)

  prove every route: Route {
    if works(survey, file, route) and needs.are_met_by(route.content) {
      any found in routes {
        needs.are_met_by(found.content)
          and shortfall(found.content.holds, file.lineage.looks)
            <= shortfall(route.content.holds, file.lineage.looks)
      }
    }
  }

  prove every route: Route {
    if works(survey, file, route) and needs.accepts_format(route.content.format) {
      any found in routes { gap(needs, found.content) <= gap(needs, route.content) }
    }
  }

  prove every backup in routes {
    if restores(survey, file, backup) and needs.are_met_by(backup.content) {
      restores(survey, file, best) or outdoes(survey, file, best, backup)
    }
  } by {
    if restores(survey, file, backup) { restoring_changes_nothing(survey, file, backup) }
  }
}

// A master's best route may give way to an equal that's unpadded. A backup only does if it's
// padded.
pub proof fn a_masters_ties_keep_it_best(survey: Survey, file: Entry, best: Route, equal: Route) {
  spec needs = needs_of(survey, file)

  require file.holding.is_master and is_best_route(survey, file, best)
  require works(survey, file, equal) and needs.accepts_format(equal.content.format)
  require gap(needs, equal.content) == gap(needs, best.content)
  require if needs.are_met_by(best.content) { needs.are_met_by(equal.content) }
  require shortfall(equal.content.holds, file.lineage.looks)
    == shortfall(best.content.holds, file.lineage.looks)
  require equal == best
    or (is_unpadded(survey, equal)
      and not (restores(survey, file, best) and is_unpadded(survey, best)))

  claim is_best_route(survey, file, equal)

  prove every backup: Route {
    if works(survey, file, backup)
        and restores(survey, file, backup)
        and needs.are_met_by(backup.content) {
      restores(survey, file, equal) or outdoes(survey, file, equal, backup)
    }
  } by {
    if works(survey, file, backup) and restores(survey, file, backup) {
      restoring_changes_nothing(survey, file, backup)
    }

    if restores(survey, file, best) { restoring_changes_nothing(survey, file, best) }
  }
}

proof fn restoring_changes_nothing(survey: Survey, file: Entry, route: Route) {
  require works(survey, file, route) and restores(survey, file, route)
  claim survey.entries.get(file.exemplar) is some(exemplar)
    and route.content.holds == exemplar.lineage.content.holds
    and is_unpadded(survey, route) == (exemplar.lineage.looks == exemplar.lineage.content.holds)
  claim merit(file, route.content) == (shortfall(route.content.holds, file.lineage.looks), 0, 0)
}

// So a true master loses nothing by the rule that a backup comes first.
pub proof fn restoring_keeps_a_master_true(survey: Survey, at: Size, route: Route) {
  require at < survey.entries.size

  spec file = survey.entries[at]

  require works(survey, file, route) and restores(survey, file, route)
  require not file.lineage.is_poorer_than_it_looks()

  claim makes_unflagged_master(survey, route)

  restoring_changes_nothing(survey, file, route)
}
