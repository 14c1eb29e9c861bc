// The form that adds or renames a format.
import unicode
import ../collection
import ../rules/edition { Choice }
import ../rules/edits
import ../rules/naming { form_problem }
import ../rules/workshop { Format }
import ./form_dialog { FormDialog }

// With nothing `edited`, it adds a format.
pub view FormatForm(edited: Choice?, on.saved: Choice, on.close) {
  live id = collection.edition.find(edited)
  live formats = collection.workshop.formats
  live existing = if @id is some(known) { copy @formats.get(known) } else { none }
  var name = @existing?.name else ""
  var opened_on = @existing?.name
  var has_tried = false
  live names = @formats.map((other, format) => (other, format.name))
  live problem =
    form_problem(collection.edition, edited, @name, @names, @existing?.name != @opened_on)

  fn save() {
    @has_tried = true
    if @problem is not none { return }
    saved_id = @id else edits.new_id(@formats.keys()) else panic("form_problem found a free id")
    format = Format { ..@existing else Format { name: "" }, name: unicode.trim(@name) }
    if not collection.commit(edits.with_format(collection.archive, saved_id, format)) { return }
    on.saved(collection.edition.choose(:format, saved_id))
    on.close()
  }

  <FormDialog
    title={if edited is none { "Add a format" } else { "Rename the format" }}
    problem={if @has_tried { @problem } else { none }}
    on.save={save()}
    on.close={on.close()}
  >
    <label>"Format’s name" <input autofocus autocomplete="off" value={edit @name}/></label>
  </FormDialog>
}
