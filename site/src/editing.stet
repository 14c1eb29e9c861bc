// The forms that are open, and the ways to open them.
import widgets/dialog
import ./collection
import ./navigation
import ./rules/conversion { Id }
import ./rules/edits
import ./rules/file_draft { FileDraft }

pub var file_form: FileDraft? = none

pub fn open_file_form(draft: FileDraft) { @file_form = draft }

pub fn close_file_form() { @file_form = none }

pub fn add_original() { open_file_form(FileDraft { is_master: true }) }

pub fn add_copy(source: Id) { open_file_form(FileDraft { source }) }

pub fn edit_file(id: Id) {
  open_file_form(FileDraft.of(collection.archive.find(id) else return))
}

pub action remove_file(id: Id) {
  skip if running

  file = copy collection.archive.find(id) else return
  copies = edits.branch_of(collection.archive, id).size - 1
  detail = if copies == 0 {
    "It will be taken out of the outline."
  } else {
    "This also removes the {copies.with_noun("copy", "copies")} descended from it. If only this file is gone, mark it “Not kept” instead."
  }

  if not await dialog.confirm(
    "Remove “{file.name}”?",
    detail: detail,
    accept: "Remove",
    is_destructive: true,
  ) {
    return
  }

  if collection.commit(edits.without_branch(collection.archive, id)) {
    navigation.select(file.source())
  }
}
