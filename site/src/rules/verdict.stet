// Decides whether each file could be made again, and how. ranking.stet chooses the route.
import ./needs { may_be_source, needs_of }
import ./ranking { best_route }
import ./rivals { Searches, are_searched }
import ./route { Route }
import ./survey { Entry, Survey }
import ./verdict_spec { avoids_the_flag, is_explained, is_right, prefers_restoring }

pub type Verdict =
  | replaceable(Route)
  // This is the nearest that any route comes.
  | falls_short(Route)
  // Other files survive, but no conversions lead from them to the right format.
  | no_route
  | no_source

// Returns a verdict for each of the survey's entries.
pub fn verdicts_of(survey: Survey) -> List<Verdict> {
  claim result.size == survey.entries.size
  claim every at, verdict in result { is_right(survey, survey.entries[at], verdict) }
  claim every at, verdict in result { is_explained(survey, survey.entries[at], verdict) }
  claim every at, verdict in result { prefers_restoring(survey, survey.entries[at], verdict) }
  claim every at, verdict in result { avoids_the_flag(survey, survey.entries[at], verdict) }

  searches = Searches.of(survey)
  survey.entries.map(file => verdict_on(survey, file, searches))
}

fn verdict_on(survey: Survey, file: Entry, searches: Searches) -> Verdict {
  proved require are_searched(survey, searches)
  claim is_right(survey, file, result)
  claim is_explained(survey, file, result)
  claim prefers_restoring(survey, file, result)
  claim avoids_the_flag(survey, file, result)

  needs = needs_of(survey, file)
  if best_route(survey, file, needs, searches) is some(route) {
    return if needs.are_met_by(route.content) { :replaceable(route) } else { :falls_short(route) }
  }

  if survey.entries.any(source => may_be_source(survey, source, file)) {
    :no_route
  } else {
    :no_source
  }
}
