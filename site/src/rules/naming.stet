// Formats, conversions and places are chosen by name, so each needs one of its own.
import unicode
import ./edition { Choice, Edition }
import ./edits
import ./ids { Id, new_id }
import ./problem { Problem }

// Returns the id under which the form for one of those is saved. `names` has those that are in use,
// and a new record isn't `edited`.
pub fn id_to_save(edition: Edition, edited: Choice?, name: Str, names: [(Id, Text)]) -> Id {
  if edition.has_lost(edited) { fail Problem.gone }
  id = edition.find(edited)
  if name_problem(name, id, names) is some(problem) { fail problem }
  id else new_id(names.map(it => it.0)) else fail Problem.no_id
}

fn name_problem(name: Str, id: Id?, names: [(Id, Text)]) -> Problem? {
  if unicode.trim(name).is_empty() { return :no_name }
  key = unicode.name_key(unicode.trim(name))
  if names.any(it => it.0 != id and unicode.name_key(it.1) == key) { return :name_taken }
  none
}

expect name_problem(" ", none, [])?.message == "Give it a name."
expect name_problem(" tiff", none, [(1, "TIFF")])?.message == "That name is taken."
expect name_problem("tiff", 1, [(1, "TIFF")]) is none
