// The form that adds or renames a place.
import unicode
import ../collection
import ../rules/edition { Choice }
import ../rules/edits
import ../rules/naming { form_problem }
import ../rules/workshop { Place }
import ./form_dialog { FormDialog }

// With nothing `edited`, it adds a place.
pub view PlaceForm(edited: Choice?, on.close) {
  live id = collection.edition.find(edited)
  live places = collection.workshop.places
  live existing = if @id is some(known) { copy @places.get(known) } else { none }
  var name = @existing?.name else ""
  var opened_on = @existing?.name
  var has_tried = false
  live names = @places.map((other, place) => (other, place.name))
  live problem =
    form_problem(collection.edition, edited, @name, @names, @existing?.name != @opened_on)

  fn save() {
    @has_tried = true
    if @problem is not none { return }
    saved_id = @id else edits.new_id(@places.keys()) else panic("form_problem found a free id")
    place = Place { name: unicode.trim(@name) }
    if collection.commit(edits.with_place(collection.archive, saved_id, place)) { on.close() }
  }

  <FormDialog
    title={if edited is none { "Add a place" } else { "Rename the place" }}
    problem={if @has_tried { @problem } else { none }}
    on.save={save()}
    on.close={on.close()}
  >
    <label>"Place’s name" <input autofocus autocomplete="off" value={edit @name}/></label>
  </FormDialog>
}
