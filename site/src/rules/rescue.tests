import ./archive { Archive }
import ./drawn
import ./forecast_model

test "the rescue list is what's left when each file is taken off in turn" (seed: u32) {
  expect_the_same_lists(drawn.placed_collection(seed))
}

test "the rescue list is right where heirs require less than the files that they replace" (
  seed: u32,
) {
  expect_the_same_lists(drawn.lowered_collection(seed))
}

fn expect_the_same_lists(archive: Archive) {
  exposure = Exposure.of(Survey.of(archive))
  for place in 1..=2 {
    expect rescue_list(exposure, exposure.forecast(place))
      == forecast_model.rescue_list(archive, place)
  }
}

test "saving the listed files loses nothing, and that fails without any one of them" (seed: u32) {
  archive = drawn.placed_collection(seed)
  exposure = Exposure.of(Survey.of(archive))
  saved = rescue_list(exposure, exposure.forecast(1))
  rest = forecast_model.struck(archive, 1).filter(at => not saved.has(at))
  expect forecast_model.lost_for_good(archive, rest).is_empty()
  for at in saved {
    expect not forecast_model.lost_for_good(archive, rest + [at]).is_empty()
  }
}
