// The form that adds or edits a file, with a preview of what it would hold.
import ../collection
import ../editing
import ../explain
import ../navigation
import ../rules/edits
import ../rules/file_draft { FileDraft }
import ../rules/ids { Id }
import ../rules/quality { Quality }
import ../rules/record_draft { ConversionDraft, NameDraft }
import ../rules/survey { Entry, Survey }
import ../words
import ./choice_field { FormatField }
import ./conversion_form { ConversionForm }
import ./file_fields { CaptureFields, ConversionField, HandWorkFields, PlaceFields, SourceField }
import ./form_dialog { FormDialog }
import ./gauge { Gauge }
import ./name_form { NameForm }

pub view FileForm(start: FileDraft) {
  var draft = start
  var has_tried = false

  // A missing conversion or format can be added without leaving this form.
  var is_adding_choice = false
  live problem = @draft.problem_in(collection.edition)
  live source = collection.edition.find(@draft.source)

  fn save() {
    @has_tried = true
    file = @draft.file_in(collection.edition) catch _ { return }
    edited = if @draft.also_placed is none {
      edits.with_file(collection.archive, file)
    } else {
      edits.with_branch_placed(collection.archive, file)
    }

    if not collection.commit(edited) { return }
    navigation.show_file(file.id)
    editing.close_file_form()
  }

  <FormDialog
    title={
      if start.opened_on is not none {
        "Edit the file"
      } else if @draft.source is none {
        "Add an original"
      } else {
        "Add a copy"
      }
    }
    problem={if @has_tried { @problem?.message } else { none }}
    on.save={save()}
    on.close={editing.close_file_form()}
  >
    <label>"Name" <input autofocus autocomplete="off" value={edit @draft.name}/></label>
    <div class="fields">
      <SourceField draft={edit @draft}/>
      if @draft.source is not none {
        <div class="choice">
          <ConversionField source={@source} chosen={edit @draft.conversion}/>
          <button type="button" class="link" on.click={@is_adding_choice = true}>
            "New conversion…"
          </button>
        </div>
      } else {
        <div class="choice">
          <FormatField label="Format" blank="Choose one…" chosen={edit @draft.format}/>
          <button type="button" class="link" on.click={@is_adding_choice = true}>
            "New format…"
          </button>
        </div>
      }
    </div>
    if @draft.source is none { <CaptureFields draft={edit @draft}/> }
    <label>
      <input type="checkbox" checked={edit @draft.is_master}/>"The library treats this as a master"
    </label>
    <PlaceFields draft={edit @draft}/>
    <HandWorkFields work={edit @draft.hand_work}/>
    if @draft.source is not none and preview(@draft) is some(file) { <Preview file={file}/> }
  </FormDialog>
  if not @is_adding_choice { return }
  if @draft.source is not none {
    <ConversionForm
      start={conversion_for(@source)}
      on.saved={@draft.conversion = value}
      on.close={@is_adding_choice = false}
    />
  } else {
    <NameForm
      start={NameDraft { named: :format }}
      on.saved={@draft.format = value}
      on.close={@is_adding_choice = false}
    />
  }
}

// A new conversion starts out reading the source's format, or any if the source has gone.
fn conversion_for(source: Id?) -> ConversionDraft {
  id = source else return ConversionDraft {}
  format = collection.survey.format_of(id) else return ConversionDraft {}
  ConversionDraft { reads: [collection.edition.choose(:format, format)] }
}

fn preview(draft: FileDraft) -> Entry? {
  file = FileDraft { ..draft, name: "Preview" }.file_in(collection.edition) catch _ { return none }
  survey = Survey.of(try edits.with_file(collection.archive, file))
  survey.entries[try survey.position_of(file.id)]
}

view Preview(file: Entry) {
  <section class="preview" aria-label="What it would hold">
    <div class="gauges">
      for quality in Quality.all {
        <div><small>{words.short_label(quality)}</small><Gauge file={file} quality={quality}/></div>
      }
    </div>
    if file.is_false_master() {
      <p>"This would be a false master. {explain.why_false_master(file.lineage)}"</p>
    }
  </section>
}
