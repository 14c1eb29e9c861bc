// Takes one file out of the outline, and moves its copies up under its source.
import ./archive { Archive }
import ./consent { gives_up_nothing }
import ./conversion { Id }
import ./edits { in_outline_order }
import ./holding { Holding, Making }
import ./quality { Quality }
import ./survey { Entry, Survey }

// A way in which the page would be wrong about a file if a step were missing from its line.
pub type Mistake =
  | holds(Quality)
  | looks(Quality)
  | corrections
  | format
  | forgotten_loss(Quality)
  | unflagged

// `was` is the file as it really is, and `now` is how it would appear.
pub data Misrecord { mistake: Mistake, was: Entry, now: Entry }

// What a file holds is worked out from its line, so a step can only go if the others come to the
// same without it. Otherwise this fails with the first file that would be misrecorded. Returns none
// unless the file is a copy.
pub fn without_just(archive: Archive, id: Id) -> Archive? {
  claim if succeeds and result is some(edited) { gives_up_nothing(archive, edited) }

  source = try archive.find(id)?.source()

  // In the outline's order, a file's copies come straight after it, and so take its position.
  holdings = in_outline_order(archive.holdings)
    .filter(it => it.id != id)
    .map(it => bypassing(it, id, source))
  edited = try Archive.of(copy archive.workshop, holdings)

  before = Survey.of(archive)
  for now in Survey.of(edited).entries {
    was = before.entries[before.position_of(now.holding.id) else panic("no file is added")]
    if mistake_in(now, was) is some(mistake) { fail Misrecord { mistake, was, now } }
  }

  edited
}

fn bypassing(file: Holding, removed: Id, source: Id) -> Holding {
  var kept = file
  if edit kept.origin is :made(making) and making.source == removed { making.source = source }
  if kept.replaces == removed { kept.replaces = none }
  kept
}

fn mistake_in(now: Entry, was: Entry) -> Mistake? {
  (seems, real) = (now.lineage, was.lineage)
  for it in Quality.all {
    if seems.content.holds.of(it) != real.content.holds.of(it) { return :holds(it) }
    if seems.looks.of(it) != real.looks.of(it) { return :looks(it) }
  }

  if seems.content.corrections != real.content.corrections { return :corrections }
  if seems.content.format != real.content.format { return :format }
  for it in Quality.all {
    if real.has_lost(it) and not seems.has_lost(it) { return :forgotten_loss(it) }
  }

  if was.is_false_master() and not now.is_false_master() { :unflagged } else { none }
}
