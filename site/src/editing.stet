// The forms that are open, and the ways to open them.
import extra/viewers/nesting { Move }
import widgets/toasts
import ./collection
import ./navigation
import ./rules/conversion { Id }
import ./rules/edits
import ./rules/file_draft { FileDraft }
import ./words { file_name }

pub var file_form: FileDraft? = none

pub fn open_file_form(draft: FileDraft) { @file_form = draft }

pub fn close_file_form() { @file_form = none }

pub fn add_original() { open_file_form(FileDraft { is_master: true }) }

pub fn add_copy(source: Id) { open_file_form(FileDraft { source }) }

pub fn edit_file(id: Id) {
  open_file_form(FileDraft.of(collection.archive.find(id) else return))
}

// Dragging a file under another says that it was made from that one. If its conversion couldn't
// have done that, the form opens to ask what did.
pub fn move_file(move: Move) {
  file = copy collection.archive.find(edits.id_of(move.id)) else return
  source = move.parent.map(edits.id_of)
  if source == file.source() {
    collection.commit(edits.with_move(collection.archive, move))
  } else if source is some(id)
      and file.origin is :made(making)
      and collection.survey.can_make_from(id, making.conversion) {
    if collection.commit(edits.with_move(collection.archive, move)) {
      toasts.show(
        "“{file.name}” is now recorded as made from “{file_name(collection.survey, id)}”."
      )
    }
  } else {
    moved = FileDraft.of(file).made_from(collection.survey, source)
    open_file_form(FileDraft { ..moved, conversion: none })
  }
}

pub action remove_file(id: Id) {
  skip if running

  file = copy collection.archive.find(id) else return
  copies = edits.branch_of(collection.archive, id).size - 1
  detail = if copies == 0 {
    "It will be taken out of the outline."
  } else {
    "This also removes the {copies.with_noun("copy", "copies")} descended from it. If only this file is gone, mark it “Not kept” instead."
  }

  if not await collection.confirm("Remove “{file.name}”?", detail, "Remove") { return }
  if collection.commit(edits.without_branch(collection.archive, id)) {
    navigation.select(file.source())
  }
}
