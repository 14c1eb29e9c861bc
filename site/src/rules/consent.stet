// Only the officer may give something up. These say that of a collection before and after an edit.
import ./archive { Archive }
import ./descent { a_kept_line_bears_the_same, bears, keeps_every_line }
import ./holding { Holding, Requirements }
import ./ids { Id }

// Every file asks as much of a new copy as it did, and a new file asks for all that it holds.
pub spec fn gives_up_nothing(before: Archive, after: Archive) -> Bool {
  has_no_idle_waiver(after) and every file in after.holdings { asks_as_much(before, file) }
}

pub spec fn gives_up_nothing_but_for(id: Id, before: Archive, after: Archive) -> Bool {
  has_no_idle_waiver(after)
    and every file in after.holdings { file.id == id or asks_as_much(before, file) }
}

pub spec fn asks_as_much(before: Archive, file: Holding) -> Bool {
  is_as_strict(file.requirements, before.find(file.id)?.requirements else Requirements {})
}

// A waiver that named a correction which its file doesn't carry would cover that if it came later.
pub spec fn has_no_idle_waiver(archive: Archive) -> Bool {
  every at, file in archive.holdings {
    every correction in file.requirements.waived { bears(archive, at, correction) }
  }
}

// A waiver may lapse, and nothing else changes.
pub spec fn is_as_strict(now: Requirements, was: Requirements) -> Bool {
  now.levels == was.levels
    and now.accepts_foreign_retouching == was.accepts_foreign_retouching
    and every correction in now.waived { was.waived.has(correction) }
}

pub spec fn is_same_record(now: Holding, was: Holding) -> Bool {
  now == Holding { ..was, requirements: now.requirements }
    and is_as_strict(now.requirements, was.requirements)
}

// The archive has this record, and all of its waiver that the file still has a use for.
pub spec fn keeps_record(archive: Archive, file: Holding) -> Bool {
  archive.position_of(file.id) is some(at)
    and is_same_record(archive.holdings[at], file)
    and every correction in file.requirements.waived {
      if bears(archive, at, correction) { archive.holdings[at].requirements.waived.has(correction) }
    }
}

pub spec fn keeps_every_record(before: Archive, after: Archive) -> Bool {
  identical(after.workshop, before.workshop)
    and every file in before.holdings { keeps_record(after, file) }
}

// Each record is where it was, and only its condition and its place may have changed.
pub spec fn keeps_the_outline(before: Archive, after: Archive) -> Bool {
  identical(after.workshop, before.workshop)
    and after.holdings.size == before.holdings.size
    and every at, now in after.holdings {
      was = before.holdings[at]
      is_same_record(now, Holding { ..was, condition: now.condition, place: now.place })
        and every correction in was.requirements.waived {
          if bears(after, at, correction) { now.requirements.waived.has(correction) }
        }
    }
}

pub spec fn only_damages(before: Archive, struck: [Bool], after: Archive) -> Bool {
  keeps_the_outline(before, after) and every at, now in after.holdings {
    now.place == before.holdings[at].place
      and now.condition
        == if struck.get(at) == true { :damaged } else { before.holdings[at].condition }
  }
}

pub spec fn only_places(before: Archive, after: Archive) -> Bool {
  keeps_the_outline(before, after)
    and every at, now in after.holdings { now.condition == before.holdings[at].condition }
}

proof fn records_stay_kept(first: Archive, second: Archive, third: Archive) {
  require keeps_every_record(first, second) and keeps_every_record(second, third)
  claim keeps_every_record(first, third)

  prove every file in first.holdings { keeps_record(third, file) } by {
    if second.position_of(file.id) is some(from) and third.position_of(file.id) is some(to) {
      prove keeps_record(third, second.holdings[from])
      prove every correction in file.requirements.waived {
        bears(third, to, correction) == bears(second, from, correction)
      } by {
        a_kept_line_bears_the_same(second, third, from, to, correction)
      }
    }
  }
}

// `before` is `first` with some files added, and `after` has one more, with this id.
pub proof fn one_more_file_changes_no_other(
  first: Archive,
  before: Archive,
  after: Archive,
  id: Id,
) {
  require keeps_every_record(first, before) and keeps_every_record(before, after)
  require every file in before.holdings { file.id < id and asks_as_much(first, file) }
  require every file in after.holdings { file.id == id or before.position_of(file.id) is not none }
  claim keeps_every_record(first, after) and keeps_every_line(before, after)
  claim first.position_of(id) is none
  claim every file in after.holdings { file.id == id or asks_as_much(first, file) }

  records_stay_kept(first, before, after)
  prove every file in after.holdings { file.id == id or asks_as_much(first, file) } by {
    if file.id != id and before.position_of(file.id) is some(at) {
      prove keeps_record(after, before.holdings[at])
      prove is_as_strict(file.requirements, before.holdings[at].requirements)
    }
  }
}

pub proof fn placing_twice_only_places(first: Archive, second: Archive, third: Archive) {
  require only_places(first, second) and only_places(second, third)
  claim only_places(first, third)

  a_kept_outline_keeps_every_line(second, third)
  prove every at in 0..third.holdings.size {
    every correction in first.holdings[at].requirements.waived {
      bears(third, at, correction) == bears(second, at, correction)
    }
  } by {
    a_kept_line_bears_the_same(second, third, at, at, correction)
  }
}

pub proof fn a_kept_outline_keeps_every_line(before: Archive, after: Archive) {
  require keeps_the_outline(before, after)
  claim every at, file in before.holdings { after.position_of(file.id) == at }
  claim keeps_every_line(before, after)
}
