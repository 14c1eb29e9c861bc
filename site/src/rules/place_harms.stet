// What must never happen to a library that trusts a forecast, said by what each file reads.
import ./archive { Archive }
import ./assessment { Assessment }
import ./consent { a_kept_outline_keeps_every_line, keeps_the_outline, only_damages, only_places }
import ./content { Content }
import ./descent { a_kept_line_holds_the_same, the_survey_finds_what_is_borne }
import ./edits { intact_in, with_place_lost }
import ./forecast { Forecast, aftermath, is_forecast }
import ./heirs { follows, has_surviving_heir, would_do_for }
import ./ids { Id }
import ./lifelines { is_good_heir, takes_every_lifeline }
import ./mishap {
  a_file_is_lost_with_its_last_lifeline, a_route_needs_a_source, a_route_needs_a_spared_source,
  has_distinct_files, has_same_files, heirs_stay_heirs, is_after_damage, is_lost_for_good,
  is_same_file, lives_on,
}
import ./needs { survives }
import ./quality { Quality }
import ./rescue { is_only_hope, is_rescue }
import ./search { run }
import ./survey { Entry, Survey, is_survey_of }

// A collection before and after some of its intact files are marked damaged.
pub data Mishap {
  before: Archive,
  was: Assessment,
  damaged: List<Bool>,
  after: Archive,
  now: Assessment,
}

spec fn Mishap.is_real(self) -> Bool {
  is_survey_of(@before, @was.survey)
    and is_survey_of(@after, @now.survey)
    and only_damages(@before, @damaged, @after)
    and @damaged.size == @before.holdings.size
    and every at, file in @before.holdings {
      if @damaged[at] { file.condition == :intact }
    }
}

// The lists are worked out from lifelines, and have to be what the outline would show.
pub proof fn the_lists_are_what_would_follow(
  mishap: Mishap,
  place: Id,
  forecast: Forecast,
  at: Size,
) {
  require mishap.is_real() and is_forecast(mishap.was.survey, place, forecast)
  require mishap.damaged == forecast.struck and at < forecast.struck.size
  claim forecast.lost.has(at) == is_lost_for_good(mishap.was, mishap.damaged, mishap.now, at)
  claim forecast.remade.has(at) == (forecast.struck[at] and mishap.now.reads(at) == :to_remake)
  claim forecast.replaced.has(at)
    == (forecast.struck[at] and not forecast.lost.has(at) and not forecast.remade.has(at))
  claim if forecast.replaced.has(at) { mishap.now.reads(at) == :replaced }

  lifelines_decide(mishap)
  heirs_stay_heirs(mishap.was.survey, mishap.now.survey, at)
}

// Nobody saves a file that's "Already replaced". So a file of its work has to survive that has all
// it requires, or from which a copy that does could be made.
pub proof fn nothing_unique_is_already_replaced(
  mishap: Mishap,
  place: Id,
  forecast: Forecast,
  at: Size,
) {
  require mishap.is_real() and is_forecast(mishap.was.survey, place, forecast)
  require mishap.damaged == forecast.struck and at < forecast.struck.size
  require forecast.replaced.has(at)

  spec survey = mishap.now.survey
  spec file = survey.entries[at]
  claim could_be_had(survey, file)

  the_lists_are_what_would_follow(mishap, place, forecast, at)
  prove every heir in 0..survey.entries.size {
    if is_good_heir(survey, heir, file) and lives_on(mishap.now, heir, at) {
      could_be_had(survey, file)
    }
  } by {
    a_living_heir_lacks_nothing(mishap.now, heir, at)
  }
}

spec fn could_be_had(survey: Survey, file: Entry) -> Bool {
  any left in survey.entries {
    left.work == file.work and survives(survey, left) and any steps: List<Id> {
      run(survey.workshop, left.lineage.content, steps) is some(made)
        and lacks_nothing(survey, made, file)
    }
  }
}

// Any retouching is the file's own, or is accepted, or was done on one of its replacements.
spec fn lacks_nothing(survey: Survey, made: Content, file: Entry) -> Bool {
  (had, required) = (file.lineage.content, file.holding.requirements)
  (every quality: Quality {
    made.holds.of(quality) >= (required.levels.of(quality) else had.holds.of(quality))
  })
    and (every it in had.corrections { made.corrections.has(it) or required.waived.has(it) })
    and every it in made.corrections {
      it.part != :image
        or had.corrections.has(it)
        or required.accepts_foreign_retouching
        or follows(survey, it.file, file.holding.id)
    }
}

// The forecast is the officer's only warning, so the loss itself mustn't be any worse.
pub proof fn no_loss_comes_unforeseen(mishap: Mishap, place: Id, forecast: Forecast, at: Size) {
  require mishap.is_real() and is_forecast(mishap.was.survey, place, forecast)
  require mishap.damaged == intact_in(mishap.before, place)
  require is_lost_for_good(mishap.was, mishap.damaged, mishap.now, at)
  claim forecast.lost.has(at)

  lifelines_decide(mishap)
  prove every other in 0..forecast.struck.size {
    if mishap.damaged[other] { forecast.struck[other] }
  }
}

// With no file left to guess about, every status, route and reason is just what follows.
pub proof fn a_full_record_gives_an_exact_forecast(
  archive: Archive,
  survey: Survey,
  place: Id,
  forecast: Forecast,
) {
  require is_survey_of(archive, survey) and is_forecast(survey, place, forecast)
  require every file in archive.holdings { file.condition != :intact or file.place is not none }
  claim forecast.struck == intact_in(archive, place)
  claim if with_place_lost(archive, place) is some(after)
      and aftermath(archive, forecast) returns foreseen {
    identical(foreseen, Assessment.of(after))
  }
}

pub proof fn a_rescue_leaves_nothing_lost(
  mishap: Mishap,
  place: Id,
  forecast: Forecast,
  saved: [Size],
  at: Size,
) {
  require mishap.is_real() and is_forecast(mishap.was.survey, place, forecast)
  require is_rescue(mishap.was.survey, forecast.lost, saved) and at < forecast.struck.size
  require every it, is_struck in forecast.struck {
    if mishap.damaged[it] { is_struck and not saved.has(it) }
  }

  claim not is_lost_for_good(mishap.was, mishap.damaged, mishap.now, at)

  lifelines_decide(mishap)
  prove if takes_every_lifeline(mishap.was.survey, mishap.damaged, at) {
    takes_every_lifeline(mishap.was.survey, forecast.struck, at) and forecast.lost.has(at)
  }
}

// Nobody is sent to copy a file for nothing.
pub proof fn a_rescue_fails_without_any_one(
  mishap: Mishap,
  place: Id,
  forecast: Forecast,
  saved: [Size],
  left: Size,
) {
  require mishap.is_real() and is_forecast(mishap.was.survey, place, forecast)
  require is_rescue(mishap.was.survey, forecast.lost, saved) and saved.has(left)
  require every it, is_struck in forecast.struck {
    mishap.damaged[it] == (is_struck and (it == left or not saved.has(it)))
  }

  claim forecast.struck.get(left) == true
  claim any at in forecast.lost { is_lost_for_good(mishap.was, mishap.damaged, mishap.now, at) }

  lifelines_decide(mishap)
  survey = mishap.was.survey
  prove every at in forecast.lost { takes_every_lifeline(survey, forecast.struck, at) }
  prove every at in forecast.lost {
    if is_only_hope(survey, saved, left, at) { takes_every_lifeline(survey, mishap.damaged, at) }
  }
}

// To say where a file is kept mustn't make it, or any other, look safer or less safe.
pub proof fn places_change_no_status(
  before: Archive,
  was: Assessment,
  after: Archive,
  now: Assessment,
  at: Size,
) {
  require is_survey_of(before, was.survey) and is_survey_of(after, now.survey)
  require only_places(before, after) and at < before.holdings.size
  claim now.reads(at) == was.reads(at)

  the_files_are_the_same(before, was.survey, after, now.survey)
  nothing = List.filled(before.holdings.size, false)
  heirs_stay_heirs(was.survey, now.survey, at)
  a_route_needs_a_source(was, at)
  a_route_needs_a_spared_source(was, nothing, now, at)
  prove has_surviving_heir(now.survey, now.survey.entries[at])
    == has_surviving_heir(was.survey, was.survey.entries[at])
}

proof fn a_living_heir_lacks_nothing(now: Assessment, heir: Size, at: Size) {
  require at < now.verdicts.size and is_good_heir(now.survey, heir, now.survey.entries[at])
  require lives_on(now, heir, at)
  claim could_be_had(now.survey, now.survey.entries[at])

  (survey, newer, file) = (now.survey, now.survey.entries[heir], now.survey.entries[at])
  prove every made: Content {
    if would_do_for(survey, newer.holding.id, made, file) { lacks_nothing(survey, made, file) }
  }

  prove run(survey.workshop, newer.lineage.content, List<Id>()) == newer.lineage.content
}

proof fn lifelines_decide(mishap: Mishap) {
  require mishap.is_real()
  claim is_after_damage(mishap.was.survey, mishap.damaged, mishap.now.survey)
  claim every at in 0..mishap.damaged.size {
    is_lost_for_good(mishap.was, mishap.damaged, mishap.now, at)
      == takes_every_lifeline(mishap.was.survey, mishap.damaged, at)
  }

  the_files_are_the_same(mishap.before, mishap.was.survey, mishap.after, mishap.now.survey)
  prove every at in 0..mishap.damaged.size {
    is_lost_for_good(mishap.was, mishap.damaged, mishap.now, at)
      == takes_every_lifeline(mishap.was.survey, mishap.damaged, at)
  } by {
    a_file_is_lost_with_its_last_lifeline(mishap.was, mishap.damaged, mishap.now, at)
  }
}

proof fn the_files_are_the_same(before: Archive, was: Survey, after: Archive, now: Survey) {
  require is_survey_of(before, was)
    and is_survey_of(after, now)
    and keeps_the_outline(before, after)
  require every at, file in before.holdings {
    (after.holdings[at].condition == :not_kept) == (file.condition == :not_kept)
  }

  claim has_same_files(was, now) and has_distinct_files(was)

  a_kept_outline_keeps_every_line(before, after)
  prove every at in 0..was.entries.size { is_same_file(was.entries[at], now.entries[at]) } by {
    a_kept_line_holds_the_same(before, was, after, now, at, at)
    the_survey_finds_what_is_borne(after, now, at)
  }
}
