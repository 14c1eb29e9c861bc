// Compares the route that's chosen with every route of up to three steps, by README.md's order
// of routes. This is a slow model, so it shares no code with ranking.stet.
import ./assessment { Assessment }
import ./drawn
import ./fixtures { keeps }
import ./ids { Id, highest_id }
import ./needs { Needs, may_be_source, needs_of }
import ./quality { Quality }
import ./route { Route }
import ./survey { Entry, Survey }

fn short_routes(survey: Survey, file: Entry) -> List<Route> {
  var found = List<Route>(), latest = List<Route>()
  for source, entry in survey.entries {
    if may_be_source(survey, entry, file) {
      latest.push(Route { source, steps: [], content: entry.lineage.content })
    }
  }

  for _ in 0..3 {
    latest = latest.flat_map(route => survey.workshop.conversions.keys().filter_map(id => {
      content = try survey.workshop.convert(route.content, id)
      Route { source: route.source, steps: route.steps + [id], content }
    }))

    found.extend(latest)
  }

  found
}

fn is_plain(survey: Survey, step: Id, input: Entry) -> Bool {
  (used, format) = (survey.workshop.conversions[step], input.lineage.content.format)
  used.effects == keeps and (used.writes else format) == format
}

fn was_copied_plainly(survey: Survey, file: Entry) -> Bool {
  :made(making) = file.holding.origin else return false
  file.ancestors.last() is some(at) and is_plain(survey, making.conversion, survey.entries[at])
}

fn line_of(survey: Survey, file: Entry) -> List<Entry> {
  file.ancestors.map(at => survey.entries[at]) + [file]
}

// The steps between two files are those that made a file which is in just one of their lines.
fn is_exact_copy(survey: Survey, one: Entry, other: Entry) -> Bool {
  [(one, other), (other, one)].all(((this, that)) => {
    shared = line_of(survey, that).map(it => it.holding.id)
    this.lineage.content.corrections.all(it => that.lineage.content.corrections.has(it))
      and line_of(survey, this)
        .all(it => shared.has(it.holding.id) or was_copied_plainly(survey, it))
  })
}

fn own_step(survey: Survey, file: Entry) -> Id? {
  last = try line_of(survey, file).last_where(it => not was_copied_plainly(survey, it))
  if last.holding.origin is :made(making) { making.conversion } else { none }
}

// The better route has the smaller number at the first position where two of these differ.
fn faults(survey: Survey, file: Entry, needs: Needs, route: Route) -> List<Int> {
  (made, own) = (route.content, file.lineage.content.corrections)
  source = survey.entries[route.source].lineage
  var copied = source
  for step in route.steps {
    copied = copied.of_copy(fixtures.made(highest_id, 1, step), survey.workshop.conversions[step])
  }

  foreign = made.corrections.count(it => it.part == :image and not own.has(it))
  unmet = Quality.all.sum(it => max(needs.levels.of(it) - made.holds.of(it), 0))
    + needs.corrections.count(it => not made.corrections.has(it))
    + if file.holding.requirements.accepts_foreign_retouching { 0 } else { foreign }

  is_copied_back = route.steps.size == 1
    and is_plain(survey, route.steps[0], survey.entries[route.source])
    and is_exact_copy(survey, survey.entries[route.source], file)

  [
    unmet,
    Quality.all.sum(it => max(file.lineage.looks.of(it) - made.holds.of(it), 0)),
    -own.count(it => made.corrections.has(it)),
    foreign,
    if file.holding.is_master and copied.looks != made.holds { 1 } else { 0 },
    if is_copied_back { 0 } else { 1 },
    if Entry { ..file, lineage: copied }.is_false_master() { 1 } else { 0 },
    if route.steps.last() == own_step(survey, file) { 0 } else { 1 },
    route.steps.size,
    -Quality.all.sum(it => source.content.holds.of(it)),
    Quality.all.sum(it => source.looks.of(it) - source.content.holds.of(it)),
    if survey.workshop.standing(source.content.format) == :current { 0 } else { 1 },
  ]
}

test "no short route is better than the one that's listed" (seed: u32) {
  expect_best_routes(Assessment.of(drawn.collection(seed)))
}

test "no short route is better where there are many masters, and many ways to pad them" (
  seed: u32,
) {
  expect_best_routes(Assessment.of(drawn.padded_collection(seed)))
}

test "no short route is better where there are many backups" (seed: u32) {
  set_time_limit(120s)
  for archive in [drawn.collection(seed), drawn.padded_collection(seed)] {
    expect_best_routes(Assessment.of(drawn.backed_up(archive, seed)))
  }
}

test "no short route is better where many masters are true, and steps add or discard text" (
  seed: u32,
) {
  set_time_limit(120s)
  archive = drawn.true_masters(seed)
  for drawn_one in [archive, drawn.backed_up(archive, seed)] {
    expect_best_routes(Assessment.of(drawn_one))
  }
}

fn expect_best_routes(assessment: Assessment) {
  survey = assessment.survey
  for at, file in survey.entries {
    needs = needs_of(survey, file)
    rivals = short_routes(survey, file).filter(it => needs.accepts_format(it.content.format))
    best = rivals.map(it => faults(survey, file, needs, it)).min()
    match assessment.verdicts[at] {
      :replaceable(chosen) | :falls_short(chosen) => {
        listed = faults(survey, file, needs, chosen)
        expect (listed[0] == 0) == (assessment.verdicts[at] is :replaceable(_))
        expect best == listed
          or (chosen.steps.size > 3 and rivals.all(it => listed < faults(survey, file, needs, it)))
      }
      :no_route | :no_source => expect rivals.is_empty()
    }
  }
}
