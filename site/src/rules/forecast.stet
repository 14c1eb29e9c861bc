// What losing a place would cost. Files are named by their positions in the survey.
import ./archive { Archive }
import ./assessment { Assessment }
import ./edits { outline_order, with_damage }
import ./heirs { has_good_heir, is_replaced }
import ./ids { Id }
import ./lifelines {
  all_lifelines, are_all_struck, are_lifelines, lifelines_of, takes_every_lifeline,
  the_list_settles_it,
}
import ./survey { Survey, is_survey_of }

// `struck` has an answer for every file. The three lists are in the outline's order.
pub data Forecast { struck: List<Bool>, lost: List<Size>, remade: List<Size>, replaced: List<Size> }

// What every place's forecast needs to know of each file. `order` is the outline's.
pub type Exposure {
  pub readonly survey: Survey,
  pub readonly order: List<Size>,
  pub readonly lifelines: List<List<Size>>,
  has_heir: List<Bool>,
}
  claim @lifelines.size == @survey.entries.size and @has_heir.size == @survey.entries.size
  claim every at in @order { at < @survey.entries.size }
  claim every at in 0..@survey.entries.size { @order.has(at) }
  claim every at, listed in @lifelines { are_lifelines(@survey, listed, at) }
  claim every at, file in @survey.entries { @has_heir[at] == has_good_heir(@survey, file) }

pub fn Exposure.of(survey: Survey) -> Exposure {
  claim identical(result.survey, survey)

  Exposure {
    survey,
    order: outline_order(survey.entries.map(it => it.holding)),
    lifelines: all_lifelines(survey),
    has_heir: survey.entries.map(it => is_replaced(survey, it)),
  }
}

pub spec fn is_forecast(survey: Survey, place: Id, forecast: Forecast) -> Bool {
  are_struck_by(survey, place, forecast.struck)
    and (every at in forecast.lost { at < survey.entries.size })
    and every at, file in survey.entries {
      is_lost = takes_every_lifeline(survey, forecast.struck, at)
      is_recoverable = forecast.struck[at] and not is_lost
      forecast.lost.has(at) == is_lost
        and forecast.remade.has(at) == (is_recoverable and not has_good_heir(survey, file))
        and forecast.replaced.has(at) == (is_recoverable and has_good_heir(survey, file))
    }
}

spec fn are_struck_by(survey: Survey, place: Id, struck: [Bool]) -> Bool {
  struck.size == survey.entries.size and every at, file in survey.entries {
    may_be_there = file.holding.place is none and any other in survey.entries {
      other.work == file.work
        and other.holding.condition == :intact
        and other.holding.place == place
    }

    struck[at]
      == (file.holding.condition == :intact and (file.holding.place == place or may_be_there))
  }
}

pub fn Exposure.forecast(self, place: Id) -> Forecast {
  claim is_forecast(@survey, place, result)

  struck = struck_by(@survey, place)
  is_lost = @lifelines.map(it => are_all_struck(it, struck))
  prove every at in 0..is_lost.size {
    is_lost[at] == takes_every_lifeline(@survey, struck, at)
  } by {
    the_list_settles_it(@survey, @lifelines[at], struck, at)
  }

  Forecast {
    lost: @order.filter(at => is_lost[at]),
    remade: @order.filter(at => struck[at] and not is_lost[at] and not @has_heir[at]),
    replaced: @order.filter(at => struck[at] and not is_lost[at] and @has_heir[at]),
    struck,
  }
}

// An intact file with no place may be there too, if an intact one of its work is.
pub fn struck_by(survey: Survey, place: Id) -> List<Bool> {
  claim are_struck_by(survey, place, result)

  var works = Set<Id>()
  for done, file in survey.entries {
    invariant every work: Id {
      works.has(work)
        == any it in survey.entries[..done] { it.work == work and it.holding.is_intact_in(place) }
    }

    if file.holding.is_intact_in(place) { works.add(file.work) }
  }

  survey.entries.map(
    it => it.holding.is_intact_in(place) or (it.holding.is_intact_in(none) and works.has(it.work))
  )
}

// Says whether the file is intact, and would be lost for good with its own place.
pub fn depends_on_its_place(survey: Survey, at: Size) -> Bool {
  require at < survey.entries.size
  claim result
    == (survey.entries[at].holding.condition == :intact
      and survey.entries[at].holding.place is some(own)
      and takes_every_lifeline(survey, struck_by(survey, own), at))

  file = survey.entries[at].holding
  place = file.place else return false
  file.condition == :intact and are_all_struck(lifelines_of(survey, at), struck_by(survey, place))
}

// Assesses the collection as the forecast supposes it, which gives the routes and the reasons.
pub fn aftermath(archive: Archive, forecast: Forecast) -> Assessment {
  claim with_damage(archive, forecast.struck) is some(after) and is_survey_of(after, result.survey)

  Assessment.of(with_damage(archive, forecast.struck) else panic("damage breaks no record"))
}
