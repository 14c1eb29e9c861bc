// What the forms for a conversion, a format and a place share: how they're checked and saved.
import ../collection
import ../rules/edition { Choice }
import ../rules/edits
import ../rules/problem { Problem }
import ../rules/record_draft { RecordDraft }
import ./form_dialog { FormDialog }

// `children` are the fields that edit the draft.
pub view RecordForm<Draft: RecordDraft + Copy + Equal>(
  title: Str,
  edit draft: Draft,
  on.saved: Choice,
  on.close,
  children: view(),
) {
  var has_tried = false
  live problem = problem_with(@draft)

  fn save() {
    @has_tried = true
    (id, record) = @draft.record_in(collection.edition) catch _ { return }
    edited = match record {
      :conversion(conversion) => edits.with_conversion(collection.archive, id, conversion)
      :format(format) => edits.with_format(collection.archive, id, format)
      :place(place) => edits.with_place(collection.archive, id, place)
    }

    if not collection.commit(edited) { return }
    on.saved(collection.edition.choose(record.sort(), id))
    on.close()
  }

  <FormDialog
    title={title}
    problem={if @has_tried { @problem?.message } else { none }}
    on.save={save()}
    on.close={on.close()}
  >
    children()
  </FormDialog>
}

fn problem_with<Draft: RecordDraft>(draft: Draft) -> Problem? {
  _ = draft.record_in(collection.edition) catch problem { return problem }
  none
}
