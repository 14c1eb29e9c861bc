import ./drawn
import ./edits { with_branch_placed, with_file, with_place, with_place_lost }
import ./forecast_model
import ./holding { Holding }
import ./plan { plan_for }
import ./workshop { Place }

test "each forecast is what damaging its struck files would bring" (seed: u32) {
  expect_true_forecasts(drawn.placed_collection(seed))
}

test "and so it is where heirs require less than the files that they replace" (seed: u32) {
  expect_true_forecasts(drawn.lowered_collection(seed))
}

fn expect_true_forecasts(archive: Archive) {
  exposure = Exposure.of(Survey.of(archive))
  for place in 1..=3 {
    forecast = exposure.forecast(place)
    struck = forecast_model.struck(archive, place)
    now = forecast_model.supposing(archive, struck)
    lost = forecast_model.lost_for_good(archive, struck)
    expect exposure.order.filter(at => forecast.struck[at]) == struck
    expect forecast.lost == lost
    expect forecast.remade == struck.filter(at => now.status(at) == :to_remake)
    expect forecast.replaced
      == struck.filter(at => not lost.has(at) and now.status(at) != :to_remake)
    expect aftermath(archive, forecast).verdicts == now.verdicts
    for at, file in archive.holdings {
      if file.place != place { continue }
      expect depends_on_its_place(exposure.survey, at) == (struck.has(at) and lost.has(at))
    }
  }
}

test "marking a place lost damages just its intact files, and loses none that wasn't foreseen" (
  seed: u32,
) {
  archive = drawn.placed_collection(seed)
  there = forecast_model.struck(archive, 1).filter(at => archive.holdings[at].place == 1)
  expect with_place_lost(archive, 1)?.holdings
    == forecast_model.supposing(archive, there).survey.entries.map(it => it.holding)
  foreseen = Exposure.of(Survey.of(archive)).forecast(1).lost
  expect forecast_model.lost_for_good(archive, there).all(at => foreseen.has(at))
}

type Position = Int where 0 <= it < 12

test "recording places changes nothing else about any file, and no job" (
  seed: u32,
  moved: Position,
) {
  archive = drawn.placed_collection(seed)
  was = Assessment.of(archive)
  for edited in [
    with_file(archive, Holding { ..archive.holdings[moved], place: none }),
    with_branch_placed(archive, Holding { ..archive.holdings[moved], place: 3 }),
    with_place(archive, 4, Place { name: "New" }),
  ] {
    now = Assessment.of(edited else panic("it fits"))
    expect now.verdicts == was.verdicts and plan_for(now) == plan_for(was)
    for at, file in archive.holdings {
      expect Holding { ..now.survey.entries[at].holding, place: file.place } == file
      expect now.status(at) == was.status(at)
    }
  }
}
