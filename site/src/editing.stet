// The file's form and the question that are open, the ways to open them, and the removals.
import extra/viewers/nesting { Move }
import widgets/toasts
import ./collection
import ./explain
import ./navigation
import ./rules/archive { Archive }
import ./rules/consent { gives_up_nothing }
import ./rules/edits
import ./rules/file_draft { FileDraft }
import ./rules/holding { Holding }
import ./rules/ids { Id }
import ./rules/removal { without_just }
import ./words { file_name }

// What's asked of a copy that has copies of its own. It keeps its words, since another tab may
// remove the files that it names. `move` says how many copies would move up, and where to.
pub data RemovalQuestion {
  asked_about: Archive,
  file: Holding,
  title: Text,
  detail: Text,
  move: Text,
}

pub type RemovalAnswer = cancel | just_the_file | whole_branch

pub var file_form: FileDraft? = none
pub var removal_question: RemovalQuestion? = none

pub fn open_file_form(draft: FileDraft) { @file_form = draft }

pub fn close_file_form() { @file_form = none }

pub fn add_original() { open_file_form(FileDraft { is_master: true }) }

pub fn add_copy(source: Id) {
  open_file_form(FileDraft { source: collection.edition.choose(:file, source) })
}

pub fn edit_file(id: Id) {
  open_file_form(FileDraft.of(collection.edition, collection.archive.find(id) else return))
}

// Dragging a file under another says that it was made from that one. If its conversion couldn't
// have done that, the form opens to ask what did.
pub fn move_file(move: Move) {
  file = copy collection.archive.find(edits.id_of(move.id)) else return
  source = move.parent.map(edits.id_of)
  if source == file.source() {
    collection.commit(edits.with_move(collection.archive, move))
  } else if source is some(id)
      and file.origin is :made(making)
      and collection.survey.can_make_from(id, making.conversion) {
    if collection.commit(edits.with_move(collection.archive, move)) {
      toasts.show(
        "“{file.name}” is now recorded as made from “{file_name(collection.survey, id)}”."
      )
    }
  } else {
    chosen = source.map(id => collection.edition.choose(:file, id))
    moved = FileDraft.of(collection.edition, file)
      .made_from(collection.edition, collection.survey, chosen)
    open_file_form(FileDraft { ..moved, conversion: none })
  }
}

pub action remove_file(id: Id) {
  skip if running

  archive = copy collection.archive
  file = copy archive.find(id) else return
  copies = edits.branch_of(archive, id).size - 1
  title = "Remove “{file.name}”?"
  detail = if copies == 0 {
    "It will be taken out of the outline."
  } else {
    "This also removes the {copies.with_noun("copy", "copies")} descended from it. If only this file is gone, mark it “Not kept” instead."
  }

  if copies > 0 and file.source() is some(source) {
    direct = archive.holdings.count(it => it.source() == id)
    under = file_name(collection.survey, source)
    move = "its {direct.with_noun("direct copy", "direct copies")} up under “{under}”"
    @removal_question = RemovalQuestion { asked_about: archive, file, title, detail, move }
  } else if await collection.confirm(title, detail, "Remove") {
    remove_branch(file)
  }
}

pub fn answer_removal(answer: RemovalAnswer) {
  question = @removal_question.take() else return
  if answer == :cancel or not collection.accepts_answer(question.asked_about) { return }
  if answer == :whole_branch { remove_branch(question.file) } else { remove_just(question) }
}

fn remove_branch(file: Holding) {
  if collection.commit(edits.without_branch(collection.archive, file.id)) {
    navigation.select(file.source())
  }
}

fn remove_just(question: RemovalQuestion) {
  file = question.file
  rest = without_just(collection.archive, file.id) catch wrong {
    why = explain.why_it_stays(collection.survey, file.name, wrong)
    toasts.show(why, kind: :warning, duration: 20s)
    return
  }

  if collection.commit(rest) {
    navigation.select(file.source())
    toasts.show("Removed “{file.name}”, and moved {question.move}.")
  }
}

pub fn remove_conversion(id: Id, name: Str) {
  files = edits.files_made_by(collection.archive, id).with_noun("file", "files")
  why = "made {files}, so its record has to stay. You can mark it unavailable."
  remove_record("“{name}”", edits.without_conversion(collection.archive, id), why)
}

pub fn remove_format(id: Id, name: Str) {
  why = "can’t be removed while a file or a conversion uses it."
  remove_record(name, edits.without_format(collection.archive, id), why)
}

pub fn remove_place(id: Id, name: Str) {
  why = "can’t be removed while a file is recorded there."
  remove_record(name, edits.without_place(collection.archive, id), why)
}

// `rest` is the collection without the record, or none if that's still in use.
fn remove_record(name: Str, rest: Archive?, why_it_stays: Str) {
  proved require if rest is some(next) { gives_up_nothing(collection.archive, next) }

  if rest is none {
    toasts.show("{name} {why_it_stays}", kind: :warning)
  } else if collection.commit(rest) {
    toasts.show("Removed {name}.")
  }
}
