// The changes that an officer can make. Each returns none if the records would no longer fit.
import extra/viewers/nesting
import ./archive { Archive }
import ./consent {
  asks_as_much, gives_up_nothing, gives_up_nothing_but_for, keeps_record, only_damages, only_places,
  placing_twice_only_places,
}
import ./conversion { Conversion }
import ./holding { Holding, Making }
import ./ids { Id, new_id }
import ./workshop { Format, Place }

pub fn new_file_id(archive: Archive) -> Id? {
  claim if result is some(id) {
    every file in archive.holdings { file.id < id }
  }

  new_id(archive.holdings.map(it => it.id))
}

spec fn changes_only_its_place(archive: Archive, file: Holding) -> Bool {
  archive.position_of(file.id) is some(at)
    and file == Holding { ..archive.holdings[at], place: file.place }
}

// Adds the file, or puts it in place of the one with its id.
pub fn with_file(archive: Archive, file: Holding) -> Archive? {
  claim if result is some(edited) { gives_up_nothing_but_for(file.id, archive, edited) }
  claim if result is some(edited) {
    identical(edited.workshop, archive.workshop)
      and keeps_record(edited, file)
      and (every now in edited.holdings {
        now.id == file.id or archive.position_of(now.id) is not none
      })
      and every other in archive.holdings { other.id == file.id or keeps_record(edited, other) }
  }

  claim if result is some(edited) and asks_as_much(archive, file) {
    gives_up_nothing(archive, edited)
  }

  claim if result is some(edited) and changes_only_its_place(archive, file) {
    only_places(archive, edited)
  }

  var holdings = copy archive.holdings
  if archive.position_of(file.id) is some(at) {
    holdings[at] = file

    // A collection that was written by hand may not be in the outline's order. Its order settles a
    // dead heat between routes, so a change of place has to leave that alone.
    if file == Holding { ..archive.holdings[at], place: file.place } {
      return Archive.of(copy archive.workshop, holdings)
    }
  } else {
    holdings.push(file)
  }

  Archive.of(copy archive.workshop, in_outline_order(holdings))
}

// Returns the ids of a file and of all that descend from it.
pub fn branch_of(archive: Archive, id: Id) -> Set<Id> {
  var branch = Set.of([id])
  for file in archive.holdings {
    if file.source() is some(source) and branch.has(source) { branch.add(file.id) }
  }

  branch
}

pub fn unplaced_descendants(archive: Archive, id: Id) -> List<Id> {
  branch = branch_of(archive, id)
  archive.holdings
    .filter(it => it.id != id and branch.has(it.id) and it.place is none)
    .map(it => it.id)
}

// The same as `with_file`, but it also gives the file's place to its descendants that have none.
pub fn with_branch_placed(archive: Archive, file: Holding) -> Archive? {
  claim if result is some(edited) and asks_as_much(archive, file) {
    gives_up_nothing(archive, edited)
  }

  claim if result is some(edited) and changes_only_its_place(archive, file) {
    only_places(archive, edited)
  }

  saved = try with_file(archive, file)
  unplaced = Set.of(unplaced_descendants(saved, file.id))
  holdings = saved.holdings.map(it => Holding {
    ..it,
    place: if unplaced.has(it.id) { file.place } else { it.place },
  })

  placed = try Archive.of(copy saved.workshop, holdings)
  prove only_places(saved, placed)
  prove if only_places(archive, saved) { only_places(archive, placed) } by {
    placing_twice_only_places(archive, saved, placed)
  }

  placed
}

pub fn without_branch(archive: Archive, id: Id) -> Archive? {
  claim if result is some(edited) { gives_up_nothing(archive, edited) }

  branch = branch_of(archive, id)
  var holdings = archive.holdings.filter(file => not branch.has(file.id))
  for edit file in holdings {
    if file.replaces is some(earlier) and branch.has(earlier) { file.replaces = none }
  }

  Archive.of(archive.workshop, holdings)
}

pub fn in_outline_order(holdings: [Holding]) -> List<Holding> {
  claim every file in result { holdings.has(file) }
  claim every file in holdings { result.has(file) }

  outline_order(holdings).map(at => holdings[at])
}

// Returns the files' positions, from the top of the outline down.
pub fn outline_order(holdings: [Holding]) -> List<Size> {
  nesting.nest(nesting.parents_of(holdings, key_of, source_key_of)).order
}

// `struck` says, for each position, whether to mark that file damaged.
pub fn with_damage(archive: Archive, struck: [Bool]) -> Archive? {
  claim if result is some(edited) { gives_up_nothing(archive, edited) }
  claim if result is some(edited) { only_damages(archive, struck, edited) }

  var holdings = archive.holdings
  for at in 0..holdings.size {
    if struck[at] { holdings[at].condition = :damaged }
  }

  Archive.of(archive.workshop, holdings)
}

pub fn with_place_lost(archive: Archive, place: Id) -> Archive? {
  claim if result is some(edited) { gives_up_nothing(archive, edited) }
  claim if result is some(edited) { only_damages(archive, intact_in(archive, place), edited) }

  with_damage(archive, intact_in(archive, place))
}

pub fn intact_in(archive: Archive, place: Id) -> List<Bool> {
  claim result.size == archive.holdings.size
  claim every at, file in archive.holdings {
    result[at] == (file.condition == :intact and file.place == place)
  }

  archive.holdings.map(it => it.is_intact_in(place))
}

pub fn with_format(archive: Archive, id: Id, format: Format) -> Archive? {
  claim if result is some(edited) { gives_up_nothing(archive, edited) }

  var workshop = archive.workshop
  workshop.formats[id] = format
  Archive.of(workshop, archive.holdings)
}

// A format can't go while a file or a conversion has it. Being a successor doesn't keep it.
pub fn without_format(archive: Archive, id: Id) -> Archive? {
  claim if result is some(edited) { gives_up_nothing(archive, edited) }

  var workshop = archive.workshop
  workshop.formats.retain((other, _) => other != id)
  for _, edit format in workshop.formats {
    if format.successor == id { format.successor = none }
  }

  Archive.of(workshop, archive.holdings)
}

pub fn with_conversion(archive: Archive, id: Id, conversion: Conversion) -> Archive? {
  claim if result is some(edited) { gives_up_nothing(archive, edited) }

  var workshop = archive.workshop
  workshop.conversions[id] = conversion
  Archive.of(workshop, archive.holdings)
}

// A conversion can't go while a file was made by it.
pub fn without_conversion(archive: Archive, id: Id) -> Archive? {
  claim if result is some(edited) { gives_up_nothing(archive, edited) }

  var workshop = archive.workshop
  workshop.conversions.retain((other, _) => other != id)
  Archive.of(workshop, archive.holdings)
}

pub fn with_place(archive: Archive, id: Id, place: Place) -> Archive? {
  claim if result is some(edited) { gives_up_nothing(archive, edited) }

  var workshop = archive.workshop
  workshop.places[id] = place
  Archive.of(workshop, archive.holdings)
}

// A place can't go while a file is recorded there.
pub fn without_place(archive: Archive, id: Id) -> Archive? {
  claim if result is some(edited) { gives_up_nothing(archive, edited) }

  var workshop = archive.workshop
  workshop.places.retain((other, _) => other != id)
  Archive.of(workshop, archive.holdings)
}

pub fn files_made_by(archive: Archive, conversion: Id) -> Int {
  archive.holdings.count(file => file.origin is :made(making) and making.conversion == conversion)
}

// Moves a file with all its copies. An original stays one, and so can only move among originals.
pub fn with_move(archive: Archive, move: nesting.Move) -> Archive? {
  claim if result is some(edited) { gives_up_nothing(archive, edited) }

  var holdings = archive.holdings
  if not move.apply(edit holdings, key_of, source_key_of, with_source) { return none }

  // A move only reorders the files, and changes one's source.
  prove every file in holdings {
    any was in archive.holdings { was.id == file.id and was.requirements == file.requirements }
  }

  prove every file in holdings { asks_as_much(archive, file) }
  Archive.of(archive.workshop, in_outline_order(holdings))
}

fn with_source(file: Holding, source_key: Text?) -> Holding {
  claim result == Holding { ..file, origin: result.origin }

  :made(making) = file.origin else return file
  source = id_of(source_key else return file)
  Holding { ..file, origin: :made(Making { ..making, source }) }
}

// The outline knows files by text.
pub fn key_of(file: Holding) -> Text { "{file.id}" }

pub fn source_key_of(file: Holding) -> Text? { file.source().map(id => "{id}") }

pub fn id_of(key: Str) -> Id { key.to_int() else panic("a key is a file's id") }
