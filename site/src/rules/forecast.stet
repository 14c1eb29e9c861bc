// What losing a place would cost. Files are named by their positions in the survey.
import ./archive { Archive }
import ./assessment { Assessment }
import ./conversion { Id }
import ./edits { outline_order, with_damage }
import ./lifelines { all_lifelines, are_all_struck, lifelines_of }
import ./needs { is_replaced }
import ./survey { Survey }

// `struck` has an answer for every file. The three lists are in the outline's order.
pub data Forecast { struck: List<Bool>, lost: List<Size>, remade: List<Size>, replaced: List<Size> }

// What every place's forecast needs to know of each file. `order` is the outline's.
pub type Exposure {
  pub readonly survey: Survey,
  pub readonly order: List<Size>,
  pub readonly lifelines: List<List<Size>>,
  has_heir: List<Bool>,
}

pub fn Exposure.of(survey: Survey) -> Exposure {
  Exposure {
    survey,
    order: outline_order(survey.entries.map(it => it.holding)),
    lifelines: all_lifelines(survey),
    has_heir: survey.entries.map(it => is_replaced(survey, it)),
  }
}

pub fn Exposure.forecast(self, place: Id) -> Forecast {
  struck = struck_by(@survey, place)
  is_lost = @lifelines.map(it => are_all_struck(it, struck))
  Forecast {
    lost: @order.filter(at => is_lost[at]),
    remade: @order.filter(at => struck[at] and not is_lost[at] and not @has_heir[at]),
    replaced: @order.filter(at => struck[at] and not is_lost[at] and @has_heir[at]),
    struck,
  }
}

// An intact file with no place may be there too, if an intact one of its work is.
pub fn struck_by(survey: Survey, place: Id) -> List<Bool> {
  var works = Set<Id>()
  for file in survey.entries {
    if file.holding.is_intact_in(place) { works.add(file.work) }
  }

  survey.entries.map(
    it => it.holding.is_intact_in(place) or (it.holding.is_intact_in(none) and works.has(it.work))
  )
}

// Says whether the file is intact, and would be lost for good with its own place.
pub fn depends_on_its_place(survey: Survey, at: Size) -> Bool {
  file = survey.entries[at].holding
  place = file.place else return false
  file.condition == :intact and are_all_struck(lifelines_of(survey, at), struck_by(survey, place))
}

// Assesses the collection as the forecast supposes it, which gives the routes and the reasons.
pub fn aftermath(archive: Archive, forecast: Forecast) -> Assessment {
  Assessment.of(with_damage(archive, forecast.struck) else panic("damage breaks no record"))
}
