// Formats, conversions and places are chosen by name, so each needs one of its own.
import unicode
import ./conversion { Id }
import ./edition { Choice, Edition }
import ./edits { new_id }
import ./file_draft { Problem }

// Says what stops the form for one of those from being saved. `has_changed` is whether the record
// is no longer as the form found it.
pub fn form_problem(
  edition: Edition,
  edited: Choice?,
  name: Str,
  names: [(Id, Text)],
  has_changed: Bool,
) -> Str? {
  if edition.has_lost(edited) { return Problem.gone.message }
  id = edition.find(edited)
  if name_problem(name, id, names) is some(problem) { return problem }
  if id is none and new_id(names.map(it => it.0)) is none { return Problem.no_id.message }
  if has_changed { Problem.changed.message } else { none }
}

// `names` has those that are in use. A new thing has no `id`.
fn name_problem(name: Str, id: Id?, names: [(Id, Text)]) -> Str? {
  if unicode.trim(name).is_empty() { return "Give it a name." }
  key = unicode.name_key(unicode.trim(name))
  if names.any(it => it.0 != id and unicode.name_key(it.1) == key) { return "That name is taken." }
  none
}

expect name_problem(" ", none, []) == "Give it a name."
expect name_problem(" tiff", none, [(1, "TIFF")]) == "That name is taken."
expect name_problem("tiff", 1, [(1, "TIFF")]) is none
