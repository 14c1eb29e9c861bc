// A record's id doesn't say which record it is for long, since a removed one's goes to the next,
// and another collection has the same ids. So each also has a stamp, from when it joined the
// collection.
import crc
import format { Flat }
import json { Json }
import ./archive { Archive }
import ./ids { Id }
import ./opening { read_archive }

pub type Sort = file | conversion | format | place
pub Sort is Json

// Each is drawn at random, since Undo would turn a counter back.
pub type Stamp = Int

// How many stamps there are to draw from. It's enough that two are all but never alike, and is
// under 2^53, so that a stamp is exact as a JavaScript number.
pub const stamp_count = 1_000_000_000_000_000

// The records that came with the collection share `opened`, which saves room.
data Stamps is Json { opened: Stamp, added: Map<(Sort, Id), Stamp> = Map() }

// The collection as the browser keeps it. A download has just the archive.
pub type Edition { records: Flat<Archive>, stamps: Stamps = Stamps { opened: 0 } }
pub Edition is Json { is_saved = true }

// What a form keeps in place of an id. Only `find` gives the id back.
pub type Choice { sort: Sort, id: Id, stamp: Stamp }

// What a form is editing, with the record as it was when the form opened.
pub data Opened<T> { choice: Choice, record: T }

// Nothing that was chosen before is found in a new collection.
pub fn Edition.of(archive: Archive, stamp: Stamp) -> Edition {
  claim result.archive() == archive
  claim every choice: Choice { choice.stamp == stamp or result.find(choice) is none }

  Edition { records: Flat(archive), stamps: Stamps { opened: stamp } }
}

pub fn Edition.archive(self) -> read Archive { @records.value }

pub fn Edition.choose(self, sort: Sort, id: Id) -> Choice {
  claim @find(result) == if has_id(@archive(), sort, id) { some(id) } else { none }

  Choice { sort, id, stamp: @stamp_of(sort, id) }
}

// Returns none if nothing was chosen, or if it has been removed since.
pub fn Edition.find(self, choice: Choice?) -> Id? {
  chosen = try choice
  is_there = has_id(@archive(), chosen.sort, chosen.id)
  if is_there and @stamp_of(chosen.sort, chosen.id) == chosen.stamp { chosen.id } else { none }
}

pub fn Edition.has_lost(self, choice: Choice?) -> Bool {
  choice is not none and @find(choice) is none
}

// An edit loses just the choices whose records it removes, and brings none back.
pub fn Edition.edited_to(self, next: Archive, stamp: Stamp) -> Edition {
  claim result.archive() == next
  claim every choice: Choice {
    choice.stamp == stamp
      or result.find(choice)
        == if has_id(next, choice.sort, choice.id) { @find(choice) } else { none }
  }

  earlier = Set.of(records_in(@archive()))
  var added = Map<(Sort, Id), Stamp>()
  records = records_in(next)
  for done, record in records {
    invariant every it: (Sort, Id) {
      added.get(it)
        == if not records[..done].has(it) {
          none
        } else if earlier.has(it) {
          @stamps.added.get(it)
        } else {
          some(stamp)
        }
    }

    if not earlier.has(record) {
      added[record] = stamp
    } else if @stamps.added.get(record) is some(kept) {
      added[record] = kept
    }
  }

  Edition { records: Flat(next), stamps: Stamps { opened: @stamps.opened, added } }
}

fn Edition.stamp_of(self, sort: Sort, id: Id) -> Stamp {
  @stamps.added.get((sort, id)) else @stamps.opened
}

fn has_id(archive: Archive, sort: Sort, id: Id) -> Bool {
  match sort {
    :file => archive.position_of(id) is not none
    :conversion => archive.workshop.conversions.has(id)
    :format => archive.workshop.formats.has(id)
    :place => archive.workshop.places.has(id)
  }
}

fn records_in(archive: Archive) -> List<(Sort, Id)> {
  claim every sort: Sort {
    every id: Id { result.has((sort, id)) == has_id(archive, sort, id) }
  }

  archive.holdings.map(it => (Sort.file, it.id))
    + archive.workshop.conversions.keys().map(id => (Sort.conversion, id))
    + archive.workshop.formats.keys().map(id => (Sort.format, id))
    + archive.workshop.places.keys().map(id => (Sort.place, id))
}

data SavedStamps is Json { stamps: Stamps }

// An earlier release saves no stamps, and there's no telling what it removed. So each text of its
// counts as a new collection, with a stamp that every tab works out alike.
pub fn read_edition(text: Str) -> Edition? {
  claim result?.archive() == read_archive(text)

  archive = try read_archive(text)
  saved = json.try_decode<SavedStamps>(text) else return Edition.of(archive, crc.crc32(0, text))
  Edition { records: Flat(archive), stamps: saved.stamps }
}
