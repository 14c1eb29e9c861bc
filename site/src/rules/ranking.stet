// Chooses a file's route, from among those that end in a format which would do. This is the whole
// order, and each line only settles what the ones above it leave tied. The best route:
//
//   1. misses the file's requirements by the least                        gap
//   2. gives the copy that's nearest to what the file is saved as         merit
//   3. keeps the most of the file's hand corrections, waived or not       merit
//   4. brings in the least foreign retouching, accepted or not            merit
//   5. for a master, gives a copy that isn't padded                       unpadded_if_possible
//   6. copies the file back from an exact backup                          rank
//   7. for a master, gives a copy that wouldn't be flagged                unflagged_if_possible
//   8. ends with the file's own conversion                                rank
//   9. is the shortest                                                    rank
//  10. has the source that holds the most, is padded the least, and       source_rank
//      is in a current format
//
// Lines 5 and 7 can't be part of `rank`, since the route that would win by them may not have been
// found. The main search, in search.stet, only tells copies apart by what they hold, which keeps it
// quick. So each has a search of its own, which is asked if the best route so far fails that line:
//
// - padding.stet also follows what a copy is saved as, and so finds unpadded copies for line 5.
// - lossless.stet only takes steps that lose nothing, and so finds unflagged masters for line 7.
//
// rivals.stet gathers the routes from all three, and ranking_model.tests checks the whole order.
import ./content { Content, Correction }
import ./lineage { Lineage }
import ./needs { Needs, needs_of }
import ./padding { looks_after }
import ./quality { shortfall, total }
import ./rivals {
  Searches, are_main_routes, are_searched, routes_to, unflagged_rivals, unpadded_rivals,
}
import ./route { Route, is_unpadded, restores, works }
import ./survey { Entry, Survey }
import ./verdict_spec {
  a_masters_ties_keep_it_best, is_best_route, is_only_flagged_if_all_are, outdoes,
  the_best_that_is_found_is_best,
}
import ./warning { lineage_after }

// Returns none if no route ends in a format which would do.
pub fn best_route(survey: Survey, file: Entry, needs: Needs, searches: Searches) -> Route? {
  proved require needs == needs_of(survey, file) and are_searched(survey, searches)
  claim is_best_route(survey, file, result)
  claim if result is some(chosen) { is_only_flagged_if_all_are(survey, file, needs, chosen) }

  routes = routes_to(survey, file, needs, searches)
  best = try best_of(survey, file, needs, routes)
  if not file.holding.is_master { return best }
  unpadded = unpadded_if_possible(survey, file, needs, routes, best)
  unflagged = unflagged_if_possible(survey, file, needs, searches, unpadded)
  proof a_masters_ties_keep_it_best(survey, file, best, unpadded)
  proof a_masters_ties_keep_it_best(survey, file, unpadded, unflagged)
  unflagged
}

// Goes by every line but 5 and 7. If any route meets the requirements, the rest needn't be ranked.
fn best_of(survey: Survey, file: Entry, needs: Needs, routes: [Route]) -> Route? {
  proved require needs == needs_of(survey, file) and are_main_routes(survey, file, needs, routes)
  claim is_best_route(survey, file, result)

  enough = routes.filter(route => needs.are_met_by(route.content))
  best = enough.min_by(route => rank(survey, file, route))
    else try routes.min_by(route => (gap(needs, route.content), rank(survey, file, route)))
  proof the_best_that_is_found_is_best(survey, file, routes, best)
  best
}

// Line 5. It outranks a backup, so it applies even if `best` is one.
fn unpadded_if_possible(
  survey: Survey,
  file: Entry,
  needs: Needs,
  routes: [Route],
  best: Route,
) -> Route {
  proved require file.holding.is_master
  proved require works(survey, file, best) and needs.accepts_format(best.content.format)
  proved require every route in routes { works(survey, file, route) }
  claim works(survey, file, result) and needs.accepts_format(result.content.format)
  claim gap(needs, result.content) == gap(needs, best.content)
  claim if needs.are_met_by(best.content) { needs.are_met_by(result.content) }
  claim shortfall(result.content.holds, file.lineage.looks)
    == shortfall(best.content.holds, file.lineage.looks)
  claim result == best or outdoes(survey, file, result, best)

  looks = looks_after(survey.workshop, survey.entries[best.source].lineage, best.steps)
  if looks == best.content.holds { return best }
  rivals = unpadded_rivals(survey, file, needs, routes, best.content)
  rivals.min_by(rival => rank(survey, file, rival)) else best
}

// Line 7. A backup outranks it, so one stands. An unflagged master is never padded, so this can't
// undo line 5.
fn unflagged_if_possible(
  survey: Survey,
  file: Entry,
  needs: Needs,
  searches: Searches,
  best: Route,
) -> Route {
  proved require works(survey, file, best) and needs.accepts_format(best.content.format)
  proved require are_searched(survey, searches)
  claim is_only_flagged_if_all_are(survey, file, needs, result)
  claim works(survey, file, result) and ties(file, needs, result.content, best.content)
  claim if needs.are_met_by(best.content) { needs.are_met_by(result.content) }
  claim result == best or (not restores(survey, file, best) and is_unpadded(survey, result))

  if restores(survey, file, best) { return best }
  start = survey.entries[best.source].lineage
  made = lineage_after(survey.workshop, start, best.steps, file.holding)
  if not made.is_poorer_than_it_looks() { return best }
  rivals = unflagged_rivals(survey, file, needs, searches, best.content)
  rivals.min_by(rival => rank(survey, file, rival)) else best
}

// Lines 2 to 4, 6, and 8 to 10, with the least first. A file's own conversion leaves plain copies
// aside, so that a thumbnail and its backup are both remade as thumbnails.
fn rank(survey: Survey, file: Entry, route: Route) -> (Merit, Bool, Bool, Int, (Int, Int, Bool)) {
  ends_with_its_own = survey.entries[file.exemplar].holding.origin is :made(making)
    and route.steps.last() == making.conversion
  (
    merit(file, route.content),
    not restores(survey, file, route),
    not ends_with_its_own,
    route.steps.size,
    source_rank(survey, survey.entries[route.source].lineage),
  )
}

// Says whether two copies are level on lines 1 to 4.
pub fn ties(file: Entry, needs: Needs, made: Content, best: Content) -> Bool {
  needs.accepts_format(made.format)
    and gap(needs, made) == gap(needs, best)
    and merit(file, made) == merit(file, best)
}

// Line 1. A missing correction counts as one rung of a quality, and so does each retouching that's
// refused.
pub fn gap(needs: Needs, content: Content) -> Int {
  claim result
    == shortfall(content.holds, needs.levels)
      + needs.corrections.count(it => not content.corrections.has(it))
      + content.corrections.count(
        it => it.part == :image and needs.permitted is some(permitted) and not permitted.has(it)
      )

  shortfall(content.holds, needs.levels)
    + count_missing(needs.corrections, content)
    + needs.refused_retouching(content).size
}

pub type Merit = (Int, Int, Int)

// Lines 2 to 4.
pub fn merit(file: Entry, made: Content) -> Merit {
  (
    shortfall(made.holds, file.lineage.looks),
    count_missing(file.lineage.content.corrections, made),
    made.retouching_beyond(file.lineage.content.corrections).size,
  )
}

// Line 10.
fn source_rank(survey: Survey, source: Lineage) -> (Int, Int, Bool) {
  (
    -total(source.content.holds),
    shortfall(source.content.holds, source.looks),
    survey.workshop.standing(source.content.format) != :current,
  )
}

fn count_missing(corrections: [Correction], content: Content) -> Int {
  corrections.count(correction => not content.corrections.has(correction))
}
