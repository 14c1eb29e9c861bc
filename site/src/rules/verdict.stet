// Decides whether each file could be made again, and how.
import ./content { Content, Correction }
import ./conversion { Id }
import ./lineage { Lineage, has_clean_record }
import ./lossless { loses_any, lossless_copies }
import ./needs { Needs, is_usable, may_be_source, needs_of }
import ./padding { looks_after, saved_as, unpadded_outcomes }
import ./quality { Levels, reaches, shortfall, total }
import ./search { Outcome, are_all_outcomes, has_single_steps, outcomes_from, run }
import ./survey { Entry, Survey }
import ./warning { lineage_after }

// `source` is a position in the survey, and `content` is what the steps make of that file.
pub data Route { source: Size, steps: List<Id>, content: Content }

pub type Verdict =
  | replaceable(Route)
  // This is the nearest that any route comes.
  | falls_short(Route)
  // Other files survive, but no conversions lead from them to the right format.
  | no_route
  | no_source

// Returns a verdict for each of the survey's entries.
pub fn verdicts_of(survey: Survey) -> List<Verdict> {
  claim result.size == survey.entries.size
  claim every at, verdict in result { is_right(survey, survey.entries[at], verdict) }
  claim every at, verdict in result { is_explained(survey, survey.entries[at], verdict) }
  claim every at, verdict in result { prefers_restoring(survey, survey.entries[at], verdict) }
  claim every at, verdict in result { avoids_the_flag(survey, survey.entries[at], verdict) }

  outcomes = survey.entries.map(it => outcomes_from(survey.workshop, it.lineage.content))
  true_routes = List.filled_by(survey.entries.size, source => true_routes_from(survey, source))
  survey.entries.map(
    file => with_truest_route(survey, file, verdict_on(survey, file, outcomes), true_routes)
  )
}

// A file is replaceable just when some route meets its needs, and then no such route gives a copy
// that's nearer to what the file appears to be.
pub spec fn is_right(survey: Survey, file: Entry, verdict: Verdict) -> Bool {
  needs = needs_of(survey, file)
  (if verdict is :replaceable(route) {
    works(survey, file, route) and needs.are_met_by(route.content)
  })
    and every route: Route {
      if works(survey, file, route) and needs.are_met_by(route.content) {
        verdict is :replaceable(chosen)
          and shortfall(chosen.content.holds, file.lineage.looks)
            <= shortfall(route.content.holds, file.lineage.looks)
      }
    }
}

// If a file isn't replaceable, the verdict gives the true reason, and a route that none is nearer
// than.
pub spec fn is_explained(survey: Survey, file: Entry, verdict: Verdict) -> Bool {
  needs = needs_of(survey, file)
  has_source = any source in survey.entries { may_be_source(survey, source, file) }
  (if verdict is :falls_short(nearest) {
    works(survey, file, nearest) and needs.accepts_format(nearest.content.format)
  })
    and (if verdict == :no_route { has_source })
    and (if verdict == :no_source { not has_source })
    and every route: Route {
      if works(survey, file, route) and needs.accepts_format(route.content.format) {
        verdict is :replaceable(_)
          or (verdict is :falls_short(nearest)
            and gap(needs, nearest.content) <= gap(needs, route.content))
      }
    }
}

// The route starts at a file that may be used, and each of its steps can be run today.
pub spec fn works(survey: Survey, file: Entry, route: Route) -> Bool {
  survey.entries.get(route.source) is some(source)
    and is_usable(survey, source, file)
    and not route.steps.is_empty()
    and run(survey.workshop, source.lineage.content, route.steps) == route.content
}

// If the file can be restored from a backup then it is, unless another route outdoes that.
pub spec fn prefers_restoring(survey: Survey, file: Entry, verdict: Verdict) -> Bool {
  every backup: Route {
    if works(survey, file, backup)
        and restores(survey, file, backup)
        and needs_of(survey, file).are_met_by(backup.content) {
      verdict is :replaceable(chosen)
        and (restores(survey, file, chosen) or outdoes(survey, file, chosen, backup))
    }
  }
}

// The route gives a better copy than its rival does, or as good a master without the padding.
pub spec fn outdoes(survey: Survey, file: Entry, route: Route, rival: Route) -> Bool {
  short = shortfall(route.content.holds, file.lineage.looks)
  rival_short = shortfall(rival.content.holds, file.lineage.looks)
  short < rival_short
    or (short == rival_short
      and file.holding.is_master
      and is_unpadded(survey, route)
      and not is_unpadded(survey, rival))
}

spec fn is_unpadded(survey: Survey, route: Route) -> Bool {
  survey.entries.get(route.source) is some(source)
    and saved_as(survey.workshop, source.lineage.looks, route.steps) == route.content.holds
}

// A master's route only makes a false one if it restores a backup, or if all its equals do too.
pub spec fn avoids_the_flag(survey: Survey, file: Entry, verdict: Verdict) -> Bool {
  if verdict is :replaceable(chosen) | :falls_short(chosen) {
    is_as_true_as_any(survey, file, needs_of(survey, file), chosen)
  }
}

spec fn is_as_true_as_any(survey: Survey, file: Entry, needs: Needs, chosen: Route) -> Bool {
  if file.holding.is_master and not is_true(survey, chosen) and not restores(survey, file, chosen) {
    every rival: Route {
      not is_true_rival(survey, file, needs, rival, chosen.content)
    }
  }
}

pub spec fn is_true_rival(
  survey: Survey,
  file: Entry,
  needs: Needs,
  rival: Route,
  best: Content,
) -> Bool {
  works(survey, file, rival) and ties(file, needs, rival.content, best) and is_true(survey, rival)
}

// A master that was made by this route wouldn't be flagged.
pub spec fn is_true(survey: Survey, route: Route) -> Bool {
  survey.entries.get(route.source) is some(source)
    and has_clean_record(source.lineage)
    and not loses_any(survey.workshop, source.lineage.content, route.steps)
    and reaches(route.content.holds, saved_as(survey.workshop, source.lineage.looks, route.steps))
}

spec fn are_searched(survey: Survey, outcomes: [List<Outcome>]) -> Bool {
  outcomes.size == survey.entries.size and every at, entry in survey.entries {
    are_all_outcomes(survey.workshop, entry.lineage.content, outcomes[at])
      and has_single_steps(survey.workshop, entry.lineage.content, outcomes[at])
  }
}

fn verdict_on(survey: Survey, file: Entry, outcomes: [List<Outcome>]) -> Verdict {
  proved require are_searched(survey, outcomes)
  claim is_right(survey, file, result)
  claim is_explained(survey, file, result)
  claim prefers_restoring(survey, file, result)

  needs = needs_of(survey, file)
  routes = routes_to(survey, file, needs, outcomes)
  prove every route: Route {
    if works(survey, file, route) and needs.are_met_by(route.content) {
      any found in routes {
        needs.are_met_by(found.content)
          and shortfall(found.content.holds, file.lineage.looks)
            <= shortfall(route.content.holds, file.lineage.looks)
      }
    }
  }

  enough = routes.filter(route => needs.are_met_by(route.content))
  if enough.min_by(route => rank(survey, file, route)) is some(best) {
    prove every found in enough {
      shortfall(best.content.holds, file.lineage.looks)
        <= shortfall(found.content.holds, file.lineage.looks)
    }

    chosen = unpadded_if_possible(survey, file, needs, routes, best)
    prove every backup in enough {
      if restores(survey, file, backup) {
        restores(survey, file, chosen) or outdoes(survey, file, chosen, backup)
      }
    } by {
      restoring_changes_nothing(survey, file, backup)
      if restores(survey, file, best) { restoring_changes_nothing(survey, file, best) }
    }

    return :replaceable(chosen)
  }

  if routes.min_by(route => (gap(needs, route.content), rank(survey, file, route)))
      is some(nearest) {
    prove every route: Route {
      if works(survey, file, route) and needs.accepts_format(route.content.format) {
        any found in routes { gap(needs, found.content) <= gap(needs, route.content) }
      }
    }

    return :falls_short(unpadded_if_possible(survey, file, needs, routes, nearest))
  }

  if survey.entries.any(source => may_be_source(survey, source, file)) {
    :no_route
  } else {
    :no_source
  }
}

proof fn restoring_changes_nothing(survey: Survey, file: Entry, route: Route) {
  require works(survey, file, route) and restores(survey, file, route)
  claim survey.entries.get(file.exemplar) is some(exemplar)
    and route.content.holds == exemplar.lineage.content.holds
    and is_unpadded(survey, route) == (exemplar.lineage.looks == exemplar.lineage.content.holds)
  claim merit(file, route.content) == (shortfall(route.content.holds, file.lineage.looks), 0, 0)
}

// So a true master loses nothing by the rule that a backup comes first.
pub proof fn restoring_keeps_a_master_true(survey: Survey, at: Size, route: Route) {
  require at < survey.entries.size

  spec file = survey.entries[at]

  require works(survey, file, route) and restores(survey, file, route)
  require not file.lineage.is_poorer_than_it_looks()

  claim is_true(survey, route)

  restoring_changes_nothing(survey, file, route)
}

// Returns the routes that end in a format which would do.
fn routes_to(survey: Survey, file: Entry, needs: Needs, outcomes: [List<Outcome>]) -> List<Route> {
  proved require are_searched(survey, outcomes)
  claim every route in result { works(survey, file, route) }
  claim every route in result { needs.accepts_format(route.content.format) }
  claim every route: Route {
    if works(survey, file, route) and needs.accepts_format(route.content.format) {
      any found in result { found.content.is_as_good_as(route.content) }
    }
  }

  claim every route: Route {
    if works(survey, file, route)
        and needs.accepts_format(route.content.format)
        and route.steps.size == 1 {
      result.has(route)
    }
  }

  var routes = List<Route>()
  for source, entry in survey.entries {
    if not may_be_source(survey, entry, file) { continue }
    for done, outcome in outcomes[source] {
      invariant every at in 0..source {
        if is_usable(survey, survey.entries[at], file) { covers(routes, needs, at, outcomes[at]) }
      }

      invariant covers(routes, needs, source, outcomes[source][..done])

      if needs.accepts_format(outcome.content.format) {
        routes.push(Route { source, steps: outcome.steps, content: outcome.content })
      }
    }
  }

  prove every route: Route {
    if works(survey, file, route) and route.steps.size == 1 {
      outcomes[route.source].has(Outcome { steps: route.steps, content: route.content })
    }
  }

  routes
}

spec fn covers(routes: [Route], needs: Needs, source: Size, outcomes: [Outcome]) -> Bool {
  every outcome in outcomes {
    if needs.accepts_format(outcome.content.format) {
      routes.has(Route { source, steps: outcome.steps, content: outcome.content })
    }
  }
}

// Among equals in merit, the best route restores the file from a backup. Next it ends as the file
// was first made, plain copies aside, so that a thumbnail and its backup are remade as thumbnails.
// Then it's the shortest, and then it has the best source.
fn rank(survey: Survey, file: Entry, route: Route) -> (Merit, Bool, Bool, Int, (Int, Int, Bool)) {
  is_as_before = survey.entries[file.exemplar].holding.origin is :made(making)
    and route.steps.last() == making.conversion
  (
    merit(file, route.content),
    not restores(survey, file, route),
    not is_as_before,
    route.steps.size,
    source_rank(survey, survey.entries[route.source].lineage),
  )
}

// Says whether the route is a single plain copy from an exact copy of the file.
pub fn restores(survey: Survey, file: Entry, route: Route) -> Bool {
  claim never panics

  route.steps is [step]
    and survey.entries.get(route.source) is some(source)
    and source.is_exact_copy_of(file)
    and survey.workshop.conversions.get(step) is some(used)
    and used.is_plain_copy(source.lineage.content.format)
}

type Merit = (Int, Int, Int)

// The best copy comes first, with the most hand corrections even if they aren't required. Next it
// has the least foreign retouching, even if that's accepted.
fn merit(file: Entry, made: Content) -> Merit {
  (
    shortfall(made.holds, file.lineage.looks),
    count_missing(file.lineage.content.corrections, made),
    made.retouching_beyond(file.lineage.content.corrections).size,
  )
}

// For a master, a copy that isn't saved as more than it holds wins among equals in merit. So if the
// best of `routes` would pad it, this looks again at each source that could do as well.
fn unpadded_if_possible(
  survey: Survey,
  file: Entry,
  needs: Needs,
  routes: [Route],
  best: Route,
) -> Route {
  proved require works(survey, file, best) and needs.accepts_format(best.content.format)
  proved require every route in routes { works(survey, file, route) }
  claim works(survey, file, result) and needs.accepts_format(result.content.format)
  claim gap(needs, result.content) == gap(needs, best.content)
  claim if needs.are_met_by(best.content) { needs.are_met_by(result.content) }
  claim shortfall(result.content.holds, file.lineage.looks)
    == shortfall(best.content.holds, file.lineage.looks)
  claim result == best or outdoes(survey, file, result, best)

  if not file.holding.is_master { return best }
  looks = looks_after(survey.workshop, survey.entries[best.source].lineage, best.steps)
  if looks == best.content.holds { return best }

  // An image never gets better, so one that's already further short than the best can't tie.
  most = shortfall(best.content.holds, file.lineage.looks)
  var rivals = List<Route>(), tried = List<Size>()
  for route in routes {
    invariant every rival in rivals {
      works(survey, file, rival)
        and is_unpadded(survey, rival)
        and ties(file, needs, rival.content, best.content)
    }

    if not ties(file, needs, route.content, best.content) { continue }
    source = survey.entries[route.source].lineage
    if tried.any(at => is_alike(survey.entries[at].lineage, source)) { continue }
    tried.push(route.source)
    outcomes = unpadded_outcomes(survey.workshop, source, it => image_shortfall(it, file) > most)
    for outcome in outcomes {
      if ties(file, needs, outcome.content, best.content) {
        rivals.push(Route { source: route.source, steps: outcome.steps, content: outcome.content })
      }
    }
  }

  rivals.min_by(rival => rank(survey, file, rival)) else best
}

// Only the route may change, and only to one that's as good.
fn with_truest_route(
  survey: Survey,
  file: Entry,
  take verdict: Verdict,
  true_routes: [List<Route>],
) -> Verdict {
  proved require is_right(survey, file, verdict) and is_explained(survey, file, verdict)
  proved require prefers_restoring(survey, file, verdict) and are_true_routes(survey, true_routes)
  claim is_right(survey, file, result) and is_explained(survey, file, result)
  claim prefers_restoring(survey, file, result) and avoids_the_flag(survey, file, result)

  if not file.holding.is_master { return verdict }
  needs = needs_of(survey, file)
  match verdict {
    :replaceable(best) =>
      :replaceable(unflagged_if_possible(survey, file, needs, true_routes, best))
    :falls_short(best) =>
      :falls_short(unflagged_if_possible(survey, file, needs, true_routes, best))
    :no_route | :no_source => verdict
  }
}

// After a backup, a master that wouldn't be flagged wins among equals in merit. So if the best so
// far would be, this looks among each source's `true_routes`.
fn unflagged_if_possible(
  survey: Survey,
  file: Entry,
  needs: Needs,
  true_routes: [List<Route>],
  best: Route,
) -> Route {
  proved require works(survey, file, best) and needs.accepts_format(best.content.format)
  proved require are_true_routes(survey, true_routes)
  claim is_as_true_as_any(survey, file, needs, result)
  claim works(survey, file, result) and ties(file, needs, result.content, best.content)
  claim if needs.are_met_by(best.content) { needs.are_met_by(result.content) }
  claim result == best or (not restores(survey, file, best) and is_unpadded(survey, result))

  if restores(survey, file, best) { return best }
  start = survey.entries[best.source].lineage
  made = lineage_after(survey.workshop, start, best.steps, file.holding)
  if not made.is_poorer_than_it_looks() { return best }

  var rivals = List<Route>()
  for source, entry in survey.entries {
    invariant every rival in rivals {
      is_true_rival(survey, file, needs, rival, best.content) and is_unpadded(survey, rival)
    }

    invariant every rival: Route {
      if rival.source < source and is_true_rival(survey, file, needs, rival, best.content) {
        not rivals.is_empty()
      }
    }

    if may_be_source(survey, entry, file) {
      rivals.append(true_routes[source].filter(it => ties(file, needs, it.content, best.content)))
    }
  }

  rivals.min_by(rival => rank(survey, file, rival)) else best
}

fn true_routes_from(survey: Survey, source: Size) -> List<Route> {
  proved require source < survey.entries.size
  claim are_true_routes_from(survey, source, result)

  start = survey.entries[source].lineage
  if not start.losses.is_empty() or not start.dropped.is_empty() { return [] }
  lossless_copies(survey.workshop, start)
    .filter(it => it.looks == it.content.holds)
    .map(it => Route { source, steps: it.steps, content: it.content })
}

spec fn are_true_routes(survey: Survey, routes: [List<Route>]) -> Bool {
  routes.size == survey.entries.size
    and every source in 0..routes.size { are_true_routes_from(survey, source, routes[source]) }
}

// Every true master that can be made from the source is made by one of these routes.
spec fn are_true_routes_from(survey: Survey, source: Size, routes: [Route]) -> Bool {
  (every route in routes {
    is_true_from(survey, source, route) and is_unpadded(survey, route)
  })
    and every route: Route {
      if is_true_from(survey, source, route) {
        any found in routes { found.content == route.content }
      }
    }
}

spec fn is_true_from(survey: Survey, source: Size, route: Route) -> Bool {
  route.source == source
    and survey.entries.get(source) is some(start)
    and not route.steps.is_empty()
    and run(survey.workshop, start.lineage.content, route.steps) == route.content
    and is_true(survey, route)
}

fn ties(file: Entry, needs: Needs, made: Content, best: Content) -> Bool {
  needs.accepts_format(made.format)
    and gap(needs, made) == gap(needs, best)
    and merit(file, made) == merit(file, best)
}

fn is_alike(one: Lineage, other: Lineage) -> Bool {
  one.content == other.content and one.looks == other.looks
}

fn image_shortfall(made: Content, file: Entry) -> Int {
  shortfall(made.holds, Levels { ..file.lineage.looks, text: 0, contents: 0 })
}

// The best source holds the most, hasn't been padded out, and is in a current format.
fn source_rank(survey: Survey, source: Lineage) -> (Int, Int, Bool) {
  (
    -total(source.content.holds),
    shortfall(source.content.holds, source.looks),
    survey.workshop.standing(source.content.format) != :current,
  )
}

// A missing correction counts as one rung of a quality, and so does each retouching that's refused.
fn gap(needs: Needs, content: Content) -> Int {
  claim result
    == shortfall(content.holds, needs.levels)
      + needs.corrections.count(it => not content.corrections.has(it))
      + content.corrections.count(
        it => it.part == :image and needs.permitted is some(permitted) and not permitted.has(it)
      )

  shortfall(content.holds, needs.levels)
    + count_missing(needs.corrections, content)
    + needs.refused_retouching(content).size
}

fn count_missing(corrections: [Correction], content: Content) -> Int {
  corrections.count(correction => not content.corrections.has(correction))
}
