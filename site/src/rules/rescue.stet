// Chooses the struck files to save, so that losing a place would lose nothing for good.
import ./forecast { Exposure, Forecast }
import ./survey { Entry, Survey }

// Files are tried for the list by group, and then from the bottom of the outline up. The last
// number is the file's position.
type Turn = (Int, Int, Size)

// The rule starts with every struck file saved, and takes each off in turn if nothing is then lost.
// So a file stays just when it's the last of some file's lifelines to be tried, and none of the
// others has stayed. Returns positions in the survey, in the outline's order.
pub fn rescue_list(exposure: Exposure, forecast: Forecast) -> List<Size> {
  var rows = List.filled(exposure.survey.entries.size, 0)
  for row, at in exposure.order { rows[at] = row }
  turns: List<Turn> = List.filled_by(
    rows.size,
    at => (group_of(exposure.survey, exposure.survey.entries[at]), -rows[at], Size(at)),
  )

  is_saved = choose(forecast.lost.map(at => exposure.lifelines[at]), turns)
  exposure.order.filter(at => is_saved[at])
}

fn group_of(survey: Survey, file: Entry) -> Int {
  if survey.workshop.standing(file.lineage.content.format) != :current { return 0 }
  if file.holding.is_master and not file.is_false_master() { 2 } else { 1 }
}

// `at_stake` has the lifelines of each file that would be lost. Says which positions are saved.
fn choose(at_stake: [List<Size>], turns: [Turn]) -> List<Bool> {
  var is_saved = List.filled(turns.size, false)
  for lifelines in at_stake.sorted_by(it => turns[last_of(it, turns)]) {
    if not lifelines.any(at => is_saved[at]) { is_saved[last_of(lifelines, turns)] = true }
  }

  is_saved
}

fn last_of(lifelines: [Size], turns: [Turn]) -> Size {
  lifelines.max_by(at => turns[at]) else panic("a file that would be lost has a lifeline")
}
