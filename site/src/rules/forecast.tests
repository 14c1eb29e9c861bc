import ./content { Correction }
import ./drawn
import ./edits { with_branch_placed, with_file, with_place, with_place_lost }
import ./fixtures {
  archive_of, corrected, duplicate, made, original, shrink, small_workshop, to_png,
}
import ./forecast_model
import ./holding { Holding }
import ./plan { plan_for }
import ./workshop { Place }

test "each forecast is what damaging its struck files would bring" (seed: u32) {
  expect_true_forecasts(drawn.placed_collection(seed))
}

test "each forecast is right where heirs require less than the files that they replace" (
  seed: u32,
) {
  expect_true_forecasts(drawn.lowered_collection(seed))
}

fn expect_true_forecasts(archive: Archive) {
  exposure = Exposure.of(Survey.of(archive))
  for place in 1..=3 {
    forecast = exposure.forecast(place)
    struck = forecast_model.struck(archive, place)
    now = forecast_model.supposing(archive, struck)
    lost = forecast_model.lost_for_good(archive, struck)
    expect exposure.order.filter(at => forecast.struck[at]) == struck
    expect forecast.lost == lost
    expect forecast.remade == struck.filter(at => now.status(at) == :to_remake)
    expect forecast.replaced
      == struck.filter(at => not lost.has(at) and now.status(at) != :to_remake)
    expect aftermath(archive, forecast).verdicts == now.verdicts
    for at, file in archive.holdings {
      if file.place != place { continue }
      expect depends_on_its_place(exposure.survey, at) == (struck.has(at) and lost.has(at))
    }
  }
}

test "marking a place lost damages just its intact files, and loses none that wasn't foreseen" (
  seed: u32,
) {
  archive = drawn.placed_collection(seed)
  there = forecast_model.struck(archive, 1).filter(at => archive.holdings[at].place == 1)
  expect with_place_lost(archive, 1)?.holdings
    == forecast_model.supposing(archive, there).survey.entries.map(it => it.holding)
  foreseen = Exposure.of(Survey.of(archive)).forecast(1).lost
  expect forecast_model.lost_for_good(archive, there).all(at => foreseen.has(at))
}

// File 2 and its heir are in the place, and no other file is. Says whether file 2 would be lost.
fn is_lost_with_its_heir(others: List<Holding>, heir: Holding) -> Bool {
  var workshop = small_workshop()
  workshop.places[1] = Place { name: "Here" }
  workshop.places[2] = Place { name: "Elsewhere" }
  files = [
    Holding { ..original(1), condition: :not_kept },
    Holding { ..made(2, 1, duplicate), place: 1 },
  ]
    + others.map(it => Holding { ..it, place: 2 })
    + [Holding { ..heir, place: 1 }]

  forecast = Exposure.of(Survey.of(archive_of(files, workshop: workshop))).forecast(1)
  expect forecast.remade == [files.size - 1] and forecast.replaced.has(1) != forecast.lost.has(1)
  forecast.lost.has(1)
}

test "a new copy of an heir needs the old file's levels, but not its format" {
  var heir = Holding { ..made(4, 2, to_png), replaces: 2 }
  heir.requirements.levels.resolution = 0
  heir.requirements.levels.detail = 0
  expect is_lost_with_its_heir([made(3, 1, shrink)], heir)
  expect not is_lost_with_its_heir([made(3, 1, duplicate)], heir)
}

test "a new copy of an heir may only carry foreign retouching from a replacement along the way" {
  retouched = corrected(made(3, 2, duplicate), :image)
  var heir = Holding { ..made(5, 2, duplicate), replaces: 2 }
  heir.requirements.accepts_foreign_retouching = true
  expect is_lost_with_its_heir([retouched], heir)

  // This heir hasn't got its predecessor's retouching, but a new copy would.
  var between = Holding { ..retouched, replaces: 2, condition: :damaged }
  between.requirements.waived = [Correction { file: 3, part: :image }]
  expect not is_lost_with_its_heir([between, made(4, 3, duplicate)], Holding {
    ..heir,
    replaces: 3,
  })
}

type Position = Int where 0 <= it < 12

test "recording places changes nothing else about any file, and no job" (
  seed: u32,
  moved: Position,
) {
  archive = drawn.placed_collection(seed)
  was = Assessment.of(archive)
  for edited in [
    with_file(archive, Holding { ..archive.holdings[moved], place: none }),
    with_branch_placed(archive, Holding { ..archive.holdings[moved], place: 3 }),
    with_place(archive, 4, Place { name: "New" }),
  ] {
    now = Assessment.of(edited else panic("it fits"))
    expect now.verdicts == was.verdicts and plan_for(now) == plan_for(was)
    for at, file in archive.holdings {
      expect Holding { ..now.survey.entries[at].holding, place: file.place } == file
      expect now.status(at) == was.status(at)
    }
  }
}
