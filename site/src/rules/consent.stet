// Only the officer may give something up. These say that of a collection before and after an edit.
import ./archive { Archive }
import ./conversion { Id }
import ./descent { a_kept_line_bears_the_same, bears, keeps_every_line }
import ./holding { Holding, Requirements }

// Every file asks as much of a new copy as it did, and a new file asks for all that it holds.
pub spec fn gives_up_nothing(before: Archive, after: Archive) -> Bool {
  has_no_idle_waiver(after) and every file in after.holdings { asks_as_much(before, file) }
}

pub spec fn gives_up_nothing_but_for(id: Id, before: Archive, after: Archive) -> Bool {
  has_no_idle_waiver(after)
    and every file in after.holdings { file.id == id or asks_as_much(before, file) }
}

pub spec fn asks_as_much(before: Archive, file: Holding) -> Bool {
  is_as_strict(file.requirements, before.find(file.id)?.requirements else Requirements {})
}

// A waiver that named a correction which its file doesn't carry would cover that if it came later.
pub spec fn has_no_idle_waiver(archive: Archive) -> Bool {
  every at, file in archive.holdings {
    every correction in file.requirements.waived { bears(archive, at, correction) }
  }
}

// A waiver may lapse, and nothing else changes.
pub spec fn is_as_strict(now: Requirements, was: Requirements) -> Bool {
  now.levels == was.levels
    and now.accepts_foreign_retouching == was.accepts_foreign_retouching
    and every correction in now.waived { was.waived.has(correction) }
}

pub spec fn is_same_record(now: Holding, was: Holding) -> Bool {
  now == Holding { ..was, requirements: now.requirements }
    and is_as_strict(now.requirements, was.requirements)
}

// The archive has this record, and all of its waiver that the file still has a use for.
pub spec fn is_recorded(archive: Archive, file: Holding) -> Bool {
  archive.position_of(file.id) is some(at)
    and is_same_record(archive.holdings[at], file)
    and every correction in file.requirements.waived {
      if bears(archive, at, correction) { archive.holdings[at].requirements.waived.has(correction) }
    }
}

pub spec fn keeps_every_record(before: Archive, after: Archive) -> Bool {
  identical(after.workshop, before.workshop)
    and every file in before.holdings { is_recorded(after, file) }
}

proof fn records_stay_kept(first: Archive, second: Archive, third: Archive) {
  require keeps_every_record(first, second) and keeps_every_record(second, third)
  claim keeps_every_record(first, third)

  prove every file in first.holdings { is_recorded(third, file) } by {
    if second.position_of(file.id) is some(from) and third.position_of(file.id) is some(to) {
      prove is_recorded(third, second.holdings[from])
      prove every correction in file.requirements.waived {
        bears(third, to, correction) == bears(second, from, correction)
      } by {
        a_kept_line_bears_the_same(second, third, from, to, correction)
      }
    }
  }
}

// `before` is `first` with some files added, and `after` has one more, with this id.
pub proof fn one_more_file_changes_no_other(
  first: Archive,
  before: Archive,
  after: Archive,
  id: Id,
) {
  require keeps_every_record(first, before) and keeps_every_record(before, after)
  require every file in before.holdings { file.id < id and asks_as_much(first, file) }
  require every file in after.holdings { file.id == id or before.position_of(file.id) is not none }
  claim keeps_every_record(first, after) and keeps_every_line(before, after)
  claim first.position_of(id) is none
  claim every file in after.holdings { file.id == id or asks_as_much(first, file) }

  records_stay_kept(first, before, after)
  prove every file in after.holdings { file.id == id or asks_as_much(first, file) } by {
    if file.id != id and before.position_of(file.id) is some(at) {
      prove is_recorded(after, before.holdings[at])
      prove is_as_strict(file.requirements, before.holdings[at].requirements)
    }
  }
}
