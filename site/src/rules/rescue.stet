// Chooses the struck files to save, so that losing a place would lose nothing for good.
import ./forecast { Exposure, Forecast }
import ./lifelines { are_lifelines, is_lifeline }
import ./survey { Entry, Survey }

// Files are tried for the list by group, and then from the bottom of the outline up. The last
// number is the file's position.
type Turn = (Int, Int, Size)

// A file that would be lost, with the `last` of its lifelines to be tried.
data Stake { file: Size, lifelines: List<Size>, last: Size }

// Each file that would be lost has a saved lifeline, and each saved file is the only one for some.
pub spec fn is_rescue(survey: Survey, lost: [Size], saved: [Size]) -> Bool {
  (every file in lost {
    any at in saved { is_lifeline(survey, at, file) }
  })
    and every at in saved {
      at < survey.entries.size and any file in lost { is_only_hope(survey, saved, at, file) }
    }
}

pub spec fn is_only_hope(survey: Survey, saved: [Size], at: Size, file: Size) -> Bool {
  every other in saved { is_lifeline(survey, other, file) == (other == at) }
}

// The rule starts with every struck file saved, and takes each off in turn if nothing is then lost.
// So a file stays just when it's the last of some file's lifelines to be tried, and none of the
// others has stayed. Returns positions in the survey, in the outline's order.
pub fn rescue_list(exposure: Exposure, forecast: Forecast) -> List<Size> {
  claim is_rescue(exposure.survey, forecast.lost, result)

  var rows = List.filled(exposure.survey.entries.size, 0)
  for row, at in exposure.order { rows[at] = row }
  turns: List<Turn> = List.filled_by(
    rows.size,
    at => (group_of(exposure.survey, exposure.survey.entries[at]), -rows[at], Size(at)),
  )

  var stakes = forecast.lost.map(at => stake_of(at, exposure.lifelines[at], turns))
  stakes.sort_by(stake => turns[stake.last])

  prove every stake in stakes {
    forecast.lost.has(stake.file) and are_lifelines(exposure.survey, stake.lifelines, stake.file)
  }

  is_saved = choose(stakes, turns)
  saved = exposure.order.filter(at => is_saved[at])
  prove every at in 0..turns.size { saved.has(at) == is_saved[at] }
  prove every stake in stakes {
    any at in saved { is_lifeline(exposure.survey, at, stake.file) }
  }

  prove every stake in stakes {
    if hangs_on(stake, stake.last, is_saved) {
      is_only_hope(exposure.survey, saved, stake.last, stake.file)
    }
  }

  saved
}

fn group_of(survey: Survey, file: Entry) -> Int {
  if survey.workshop.standing(file.lineage.content.format) != :current { return 0 }
  if file.holding.is_master and not file.is_false_master() { 2 } else { 1 }
}

spec fn ends_with_its_last(stake: Stake, turns: [Turn]) -> Bool {
  stake.lifelines.has(stake.last)
    and stake.last < turns.size
    and every at in stake.lifelines { at < turns.size and turns[at] <= turns[stake.last] }
}

spec fn hangs_on(stake: Stake, at: Size, is_saved: [Bool]) -> Bool {
  stake.last == at
    and every other in stake.lifelines { (is_saved.get(other) == true) == (other == at) }
}

// Says which positions are saved.
fn choose(stakes: [Stake], turns: [Turn]) -> List<Bool> {
  proved require every at, turn in turns { turn.2 == at }
  proved require every stake in stakes { ends_with_its_last(stake, turns) }
  proved require every later in 0..stakes.size {
    every earlier in 0..later { turns[stakes[earlier].last] <= turns[stakes[later].last] }
  }

  claim result.size == turns.size
  claim every stake in stakes {
    any at in stake.lifelines { result[at] }
  }

  claim every at in 0..turns.size {
    if result[at] {
      any stake in stakes { hangs_on(stake, at, result) }
    }
  }

  var is_saved = List.filled(turns.size, false)
  for done, stake in stakes {
    // Each stake so far has a saved lifeline, and each saved file is the only one for some stake.
    invariant every it in 0..done {
      any at in stakes[it].lifelines { is_saved[at] }
    }

    invariant every at in 0..turns.size {
      if is_saved[at] {
        any it in 0..done { hangs_on(stakes[it], at, is_saved) }
      }
    }

    if stake.lifelines.any(at => is_saved[at]) { continue }

    // This one is tried after every lifeline of the earlier stakes, so it's none of theirs.
    prove every it in 0..done {
      stakes[it].last == stake.last or not stakes[it].lifelines.has(stake.last)
    }

    is_saved[stake.last] = true
  }

  is_saved
}

fn stake_of(file: Size, lifelines: List<Size>, turns: [Turn]) -> Stake {
  claim result.file == file and result.lifelines == lifelines and ends_with_its_last(result, turns)

  last = lifelines.max_by(at => turns[at]) else panic("a file that would be lost has a lifeline")
  Stake { file, lifelines, last }
}
