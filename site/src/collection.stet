// The open collection, and all that follows from it. It's saved in the browser at every change.
import storage
import extra/undo { History }
import widgets/dialog
import widgets/toasts
import ./rules/archive { Archive }
import ./rules/assessment { Assessment }
import ./rules/consent { gives_up_nothing, has_no_idle_waiver }
import ./rules/edition { Edition, Stamp, read_edition, stamp_count }
import ./rules/edits
import ./rules/forecast { Exposure }
import ./rules/holding { Condition, Holding, Requirements }
import ./rules/ids { Id }
import ./rules/plan { plan_for }
import ./sample

pub const undo_steps = 200

var history = History<Edition>.new(max_steps: undo_steps)

live saved = storage.slot(
  "collection",
  Edition.of(sample.collection(), 0),
  from_text: read_edition,
  shows_notice: false,
  on.outside_change: forget_history(),
)

pub live edition = @saved.value
pub live archive = @edition.archive()
pub live workshop = @archive.workshop
pub live assessment = Assessment.of(@archive)
pub live survey = @assessment.survey
pub live plan = plan_for(@assessment)
pub live exposure = Exposure.of(@survey)

pub live is_unreadable = @saved.is_unreadable

// The page says so for as long as this lasts. The slot's own notice isn't shown again once it's
// been dismissed, however many more saves fail.
pub live is_unsaved = @saved.has_failed
pub live can_undo = @history.can_undo()
pub live can_redo = @history.can_redo()

// Makes an edit's result the open collection, as one step that can be undone.
pub fn commit(edited: Archive?) -> ignorable Bool {
  proved require if edited is some(next) { gives_up_nothing(@archive, next) }

  commit_decision(edited)
}

// The same, for an act by which the officer may give something up. app.stet lists those.
pub fn commit_decision(edited: Archive?) -> ignorable Bool {
  proved require if edited is some(next) { next == @archive or has_no_idle_waiver(next) }

  next = edited else return refuse()
  next == @archive or step_to(@edition.edited_to(next, draw_stamp()))
}

// Opens another collection, as one step that can be undone. None of the old records is in it, even
// if it has their ids. But if it's just the same as the open one, nothing changes.
pub fn replace_whole(next: Archive) -> Bool {
  proved require has_no_idle_waiver(next)

  next == @archive or step_to(Edition.of(next, draw_stamp()))
}

fn draw_stamp() -> Stamp { Random.below(stamp_count) }

fn step_to(next: Edition) -> Bool {
  before = copy @edition
  if not save(before, next) { return refuse() }
  @history.record(before)
  true
}

fn refuse() -> Bool {
  toasts.show("That change no longer fits the collection, so it wasn’t made.", kind: :error)
  false
}

// Asks before something is taken away. The answer is only good for the collection as it was then.
pub fn confirm(question: Str, detail: Str, accept: Str) -> Bool {
  asked_about = copy @archive
  if not await dialog.confirm(question, detail: detail, accept: accept, is_destructive: true) {
    return false
  }

  accepts_answer(asked_about)
}

// If the collection isn't the one that a question was about, this says so and returns false.
pub fn accepts_answer(asked_about: Archive) -> Bool {
  if @archive == asked_about { return true }
  toasts.show("Another tab has changed the collection, so that wasn’t done.", kind: :error)
  false
}

pub fn set_condition(id: Id, condition: Condition) {
  file = copy @archive.find(id) else return
  commit(edits.with_file(@archive, Holding { ..file, condition }))
}

pub fn change_requirements(id: Id, change: fn(edit Requirements)) {
  var file = copy @archive.find(id) else return
  change(edit file.requirements)
  commit_decision(edits.with_file(@archive, file))
}

pub fn step_back() {
  var restored = copy @edition
  if @history.undo(edit restored) and not save(copy @edition, restored) { say_undo_is_lost() }
}

pub fn step_forward() {
  var restored = copy @edition
  if @history.redo(edit restored) { _ = save(copy @edition, restored) }
}

// Undoing after another tab's change would erase that change.
fn forget_history() {
  if @history.can_undo() { say_undo_is_lost() }
  @history.clear()
}

// The notice stays until it's dismissed, since the officer is looking at the other tab.
action say_undo_is_lost() {
  skip if running

  _ = await toasts.show_with_button(
    "Another tab has changed the collection, so your earlier changes here can no longer be undone.",
    "OK",
    kind: :warning,
    duration: 0s,
  )
}

// Returns false if another tab has saved something that this one hasn't yet heard of.
fn save(before: Edition, next: Edition) -> Bool {
  @saved.change(stored => {
    if stored != before { return false }
    stored = copy next
    true
  })
}
