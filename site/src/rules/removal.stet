// Takes one file out of the outline, and moves its copies up under its source.
import ./archive { Archive }
import ./consent { gives_up_nothing, is_same_record }
import ./descent { bears }
import ./edits { in_outline_order }
import ./holding { Holding, Making }
import ./ids { Id }
import ./quality { Quality }
import ./survey { Entry, Survey }

// A way in which the page would be wrong about a file if a step were missing from its line.
pub type Mistake =
  | holds(Quality)
  | looks(Quality)
  | corrections
  | format
  | forgotten_loss(Quality)
  | unflagged

// `was` is the file as it really is, and `now` is how it would appear.
pub data Misrecord { mistake: Mistake, was: Entry, now: Entry }

// The file was a copy, and has gone. Every other one is still there, and none is added.
pub spec fn removes_just(id: Id, before: Archive, after: Archive) -> Bool {
  identical(after.workshop, before.workshop)
    and before.find(id)?.source() is some(source)
    and (every was in before.holdings { (after.position_of(was.id) is none) == (was.id == id) })
    and every to, now in after.holdings {
      before.position_of(now.id) is some(from)
        and is_left_as(now, before.holdings[from], id, source)
        and every it in before.holdings[from].requirements.waived {
          if bears(after, to, it) { now.requirements.waived.has(it) }
        }
    }
}

// Only what named the removed file has changed.
spec fn is_left_as(now: Holding, was: Holding, removed: Id, source: Id) -> Bool {
  is_same_record(now, Holding { ..was, origin: now.origin, replaces: now.replaces })
    and now.replaces == (if was.replaces == removed { none } else { was.replaces })
    and if was.origin is :made(making) and making.source == removed {
      now.origin == :made(Making { source, conversion: making.conversion })
    } else {
      now.origin == was.origin
    }
}

spec fn keeps_the_order(id: Id, before: Archive, after: Archive) -> Bool {
  rest = in_outline_order(before.holdings).filter(it => it.id != id)
  after.holdings.size == rest.size and every at, now in after.holdings { now.id == rest[at].id }
}

pub spec fn misrecords_nothing(before: Survey, after: Survey) -> Bool {
  every now in after.entries {
    before.position_of(now.holding.id) is some(at) and appears_as(now, before.entries[at])
  }
}

spec fn appears_as(now: Entry, was: Entry) -> Bool {
  now.lineage.content == was.lineage.content
    and now.lineage.looks == was.lineage.looks
    and (every loss in was.lineage.losses { now.lineage.has_lost(loss.quality) })
    and if was.is_false_master() { now.is_false_master() }
}

// What a file holds is worked out from its line, so a step can only go if the others come to the
// same without it. Otherwise this fails with the first file that would be misrecorded. Returns none
// unless the file is a copy.
pub fn without_just(archive: Archive, id: Id) -> Archive? {
  claim if succeeds and result is some(edited) {
    gives_up_nothing(archive, edited)
      and removes_just(id, archive, edited)
      and keeps_the_order(id, archive, edited)
  }

  claim if succeeds and result is some(edited) {
    Survey.of(archive) returns _
      and Survey.of(edited) returns _
      and misrecords_nothing(Survey.of(archive), Survey.of(edited))
  }

  edited = try with_copies_moved_up(archive, id)
  before = Survey.of(archive)
  for now in Survey.of(edited).entries {
    was = before.entries[before.position_of(now.holding.id) else panic("no file is added")]
    if mistake_in(now, was) is some(mistake) { fail Misrecord { mistake, was, now } }
  }

  edited
}

fn with_copies_moved_up(archive: Archive, id: Id) -> Archive? {
  claim if result is some(edited) { gives_up_nothing(archive, edited) }
  claim if result is some(edited) { removes_just(id, archive, edited) }
  claim if result is some(edited) { keeps_the_order(id, archive, edited) }

  source = try archive.find(id)?.source()

  // In the outline's order, a file's copies come straight after it, and so take its position.
  rest = in_outline_order(archive.holdings).filter(it => it.id != id)
  edited = try Archive.of(copy archive.workshop, rest.map(it => bypassing(it, id, source)))
  prove every at, now in edited.holdings {
    now.id == rest[at].id and is_left_as(now, rest[at], id, source)
  }

  prove every was in archive.holdings { was.id == id or rest.has(was) }
  prove every was in rest {
    was.id != id and archive.position_of(was.id) is some(at) and archive.holdings[at] == was
  }

  prove every was in rest { edited.position_of(was.id) is not none }
  edited
}

fn bypassing(file: Holding, removed: Id, source: Id) -> Holding {
  var kept = file
  if edit kept.origin is :made(making) and making.source == removed { making.source = source }
  if kept.replaces == removed { kept.replaces = none }
  kept
}

fn mistake_in(now: Entry, was: Entry) -> Mistake? {
  claim (result is none) == appears_as(now, was)

  (seems, real) = (now.lineage, was.lineage)
  for it in Quality.all {
    if seems.content.holds.of(it) != real.content.holds.of(it) { return :holds(it) }
    if seems.looks.of(it) != real.looks.of(it) { return :looks(it) }
  }

  if seems.content.corrections != real.content.corrections { return :corrections }
  if seems.content.format != real.content.format { return :format }
  for it in Quality.all {
    if real.has_lost(it) and not seems.has_lost(it) { return :forgotten_loss(it) }
  }

  if was.is_false_master() and not now.is_false_master() { :unflagged } else { none }
}
