// What the plan's buttons achieve, once the collection has been saved and assessed again.
import ./archive { Archive }
import ./assessment { Assessment }
import ./descent { a_kept_line_holds_the_same, keeps_every_line, the_survey_finds_what_is_borne }
import ./edits { with_file }
import ./holding { Holding }
import ./needs { is_replaced, needs_of }
import ./remaking { settling_for }
import ./survey { is_survey_of }
import ./verdict { Route, works }

// The officer has given something up for good, so the file mustn't still be beyond reach. It may
// turn out to be replaced, by a copy that wasn't good enough until now.
pub proof fn settling_makes_a_file_remakeable(
  before: Archive,
  was: Assessment,
  after: Archive,
  now: Assessment,
  from: Size,
  nearest: Route,
) {
  require is_survey_of(before, was.survey) and is_survey_of(after, now.survey)
  require was.verdicts.get(from) == some(:falls_short(nearest))

  spec file = was.survey.entries[from]

  require settling_for(was.survey, file, nearest.content) returns _

  spec settled = Holding {
    ..file.holding,
    requirements: settling_for(was.survey, file, nearest.content),
  }

  require with_file(before, settled) returns _
    and identical(with_file(before, settled), some(after))

  claim after.position_of(file.holding.id) is some(to)
    and (now.verdicts[to] is :replaceable(_) or is_replaced(now.survey, now.survey.entries[to]))

  prove keeps_every_line(before, after)
  if after.position_of(file.holding.id) is some(to)
      and after.position_of(before.holdings[nearest.source].id) is some(source) {
    a_kept_line_holds_the_same(before, was.survey, after, now.survey, from, to)
    a_kept_line_holds_the_same(before, was.survey, after, now.survey, nearest.source, source)
    the_survey_finds_what_is_borne(after, now.survey, to)
    entry = now.survey.entries[to]
    prove needs_of(now.survey, entry).are_met_by(nearest.content)
    prove is_replaced(now.survey, entry) or works(now.survey, entry, Route { ..nearest, source })
  }
}
