// Gathers a file's routes from the three searches. ranking.stet says what each search is for, and
// chooses among the routes.
import ./content { Content }
import ./lineage { Lineage }
import ./lossless { lossless_copies }
import ./needs { Needs, is_usable, may_be_source }
import ./padding { unpadded_outcomes }
import ./quality { Levels, shortfall }
import ./ranking { ties }
import ./route { Route, is_unpadded, makes_unflagged_master, works }
import ./search { Outcome, are_all_outcomes, has_single_steps, outcomes_from, run }
import ./survey { Entry, Survey }
import ./verdict_spec { is_unflagged_rival }

// What the main search and the lossless one find from each of the survey's entries. That doesn't
// depend on which file is to be remade, so it's worked out once for them all.
pub data Searches { outcomes: List<List<Outcome>>, unflagged: List<List<Route>> }

pub fn Searches.of(survey: Survey) -> Searches {
  claim are_searched(survey, result)

  Searches {
    outcomes: survey.entries.map(it => outcomes_from(survey.workshop, it.lineage.content)),
    unflagged: List.filled_by(survey.entries.size, source => unflagged_routes_from(survey, source)),
  }
}

fn unflagged_routes_from(survey: Survey, source: Size) -> List<Route> {
  proved require source < survey.entries.size
  claim are_unflagged_routes_from(survey, source, result)

  start = survey.entries[source].lineage
  if not start.losses.is_empty() or not start.dropped.is_empty() { return [] }
  lossless_copies(survey.workshop, start)
    .filter(it => it.looks == it.content.holds)
    .map(it => Route { source, steps: it.steps, content: it.content })
}

// Returns the main search's routes that end in a format which would do.
pub fn routes_to(survey: Survey, file: Entry, needs: Needs, searches: Searches) -> List<Route> {
  proved require are_searched(survey, searches)
  claim every route in result { works(survey, file, route) }
  claim every route in result { needs.accepts_format(route.content.format) }
  claim every route: Route {
    if works(survey, file, route) and needs.accepts_format(route.content.format) {
      any found in result { found.content.is_as_good_as(route.content) }
    }
  }

  claim every route: Route {
    if works(survey, file, route)
        and needs.accepts_format(route.content.format)
        and route.steps.size == 1 {
      result.has(route)
    }
  }

  var routes = List<Route>()
  for source, entry in survey.entries {
    if not may_be_source(survey, entry, file) { continue }
    for done, outcome in searches.outcomes[source] {
      invariant every at in 0..source {
        if is_usable(survey, survey.entries[at], file) {
          covers(routes, needs, at, searches.outcomes[at])
        }
      }

      invariant covers(routes, needs, source, searches.outcomes[source][..done])

      if needs.accepts_format(outcome.content.format) {
        routes.push(Route { source, steps: outcome.steps, content: outcome.content })
      }
    }
  }

  prove every route: Route {
    if works(survey, file, route) and route.steps.size == 1 {
      searches.outcomes[route.source].has(Outcome { steps: route.steps, content: route.content })
    }
  }

  routes
}

// Returns routes that tie with `best`, and whose copies aren't padded. It searches again from the
// source of each of the main search's `routes` that ties.
pub fn unpadded_rivals(
  survey: Survey,
  file: Entry,
  needs: Needs,
  routes: [Route],
  best: Content,
) -> List<Route> {
  proved require every route in routes { works(survey, file, route) }
  claim every rival in result { is_unpadded_rival(survey, file, needs, rival, best) }

  // An image never gets better, so one that's already further short than the best can't tie.
  most = shortfall(best.holds, file.lineage.looks)
  var rivals = List<Route>(), tried = List<Size>()
  for route in routes {
    invariant every rival in rivals { is_unpadded_rival(survey, file, needs, rival, best) }

    if not ties(file, needs, route.content, best) { continue }
    source = survey.entries[route.source].lineage
    if tried.any(at => is_alike(survey.entries[at].lineage, source)) { continue }
    tried.push(route.source)
    outcomes = unpadded_outcomes(survey.workshop, source, it => image_shortfall(it, file) > most)
    for outcome in outcomes {
      if ties(file, needs, outcome.content, best) {
        rivals.push(Route { source: route.source, steps: outcome.steps, content: outcome.content })
      }
    }
  }

  rivals
}

fn is_alike(one: Lineage, other: Lineage) -> Bool {
  one.content == other.content and one.looks == other.looks
}

fn image_shortfall(made: Content, file: Entry) -> Int {
  shortfall(made.holds, Levels { ..file.lineage.looks, text: 0, contents: 0 })
}

// Returns routes that tie with `best`, and that make a master which wouldn't be flagged.
pub fn unflagged_rivals(
  survey: Survey,
  file: Entry,
  needs: Needs,
  searches: Searches,
  best: Content,
) -> List<Route> {
  proved require are_searched(survey, searches)
  claim every rival in result {
    is_unflagged_rival(survey, file, needs, rival, best) and is_unpadded(survey, rival)
  }

  claim every rival: Route {
    if is_unflagged_rival(survey, file, needs, rival, best) { not result.is_empty() }
  }

  var rivals = List<Route>()
  for source, entry in survey.entries {
    invariant every rival in rivals {
      is_unflagged_rival(survey, file, needs, rival, best) and is_unpadded(survey, rival)
    }

    invariant every rival: Route {
      if rival.source < source and is_unflagged_rival(survey, file, needs, rival, best) {
        not rivals.is_empty()
      }
    }

    if may_be_source(survey, entry, file) {
      rivals.append(searches.unflagged[source].filter(it => ties(file, needs, it.content, best)))
    }
  }

  rivals
}

pub spec fn are_searched(survey: Survey, searches: Searches) -> Bool {
  searches.outcomes.size == survey.entries.size
    and searches.unflagged.size == survey.entries.size
    and every at, entry in survey.entries {
      are_all_outcomes(survey.workshop, entry.lineage.content, searches.outcomes[at])
        and has_single_steps(survey.workshop, entry.lineage.content, searches.outcomes[at])
        and are_unflagged_routes_from(survey, at, searches.unflagged[at])
    }
}

// Every unflagged master that can be made from the source is made by one of these routes.
spec fn are_unflagged_routes_from(survey: Survey, source: Size, routes: [Route]) -> Bool {
  (every route in routes {
    is_unflagged_from(survey, source, route) and is_unpadded(survey, route)
  })
    and every route: Route {
      if is_unflagged_from(survey, source, route) {
        any found in routes { found.content == route.content }
      }
    }
}

spec fn is_unflagged_from(survey: Survey, source: Size, route: Route) -> Bool {
  route.source == source
    and survey.entries.get(source) is some(start)
    and not route.steps.is_empty()
    and run(survey.workshop, start.lineage.content, route.steps) == route.content
    and makes_unflagged_master(survey, route)
}

// What `routes_to` claims. Every single step is there, so that no backup is passed over.
pub spec fn are_main_routes(survey: Survey, file: Entry, needs: Needs, routes: [Route]) -> Bool {
  (every route in routes {
    works(survey, file, route) and needs.accepts_format(route.content.format)
  })
    and every route: Route {
      if works(survey, file, route) and needs.accepts_format(route.content.format) {
        (any found in routes { found.content.is_as_good_as(route.content) })
          and (route.steps.size != 1 or routes.has(route))
      }
    }
}

spec fn covers(routes: [Route], needs: Needs, source: Size, outcomes: [Outcome]) -> Bool {
  every outcome in outcomes {
    if needs.accepts_format(outcome.content.format) {
      routes.has(Route { source, steps: outcome.steps, content: outcome.content })
    }
  }
}

spec fn is_unpadded_rival(
  survey: Survey,
  file: Entry,
  needs: Needs,
  rival: Route,
  best: Content,
) -> Bool {
  works(survey, file, rival)
    and ties(file, needs, rival.content, best)
    and is_unpadded(survey, rival)
}
