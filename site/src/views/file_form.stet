// The form that adds or edits a file, with a preview of what it would hold.
import ../collection
import ../editing
import ../explain
import ../navigation
import ../rules/conversion { Id }
import ../rules/edits
import ../rules/file_draft { FileDraft }
import ../rules/quality { Quality }
import ../rules/survey { Entry, Survey }
import ../words { capitalized, level_name }
import ./form_dialog { FormDialog }
import ./gauge { Gauge }

pub view FileForm(start: FileDraft) {
  var draft = start
  var has_tried = false
  live problem = @draft.problem_in(collection.archive)

  fn save() {
    @has_tried = true
    file = @draft.file_in(collection.archive) catch _ { return }
    if not collection.commit(edits.with_file(collection.archive, file)) { return }
    navigation.show_file(file.id)
    editing.close_file_form()
  }

  <FormDialog
    title={
      if start.id is not none {
        "Edit the file"
      } else if @draft.source is none {
        "Add an original"
      } else {
        "Add a copy"
      }
    }
    problem={if @has_tried { @problem?.message } else { none }}
    on.save={save()}
    on.close={editing.close_file_form()}
  >
    <label>"Name" <input autofocus autocomplete="off" value={edit @draft.name}/></label>
    <div class="fields">
      <SourceField draft={edit @draft}/>
      if @draft.source is some(source) {
        <ConversionField source={source} chosen={edit @draft.conversion}/>
      } else {
        <FormatField chosen={edit @draft.format}/>
      }
    </div>
    if @draft.source is none { <CaptureFields draft={edit @draft}/> }
    <label>
      <input type="checkbox" checked={edit @draft.is_master}/>"The library treats this as a master"
    </label>
    <HandWorkFields draft={edit @draft}/>
    if @draft.source is not none and preview(@draft) is some(file) { <Preview file={file}/> }
  </FormDialog>
}

view SourceField(edit draft: FileDraft) {
  fn forget_unsuitable_conversion() {
    if @draft.source is some(source)
        and @draft.conversion is some(chosen)
        and not collection.survey.can_make_from(source, chosen) {
      @draft.conversion = none
    }
  }

  own_branch = if @draft.id is some(id) {
    edits.branch_of(collection.archive, id)
  } else {
    Set<Id>()
  }

  <label>
    "Made from"
    <select value={edit @draft.source} on.change={forget_unsuitable_conversion()}>
      <option value="">"Nothing: it’s an original"</option>
      for file in collection.survey.entries key file.holding.id {
        if own_branch.has(file.holding.id) { continue }
        <option value="{file.holding.id}">{words.full_name(collection.survey, file)}</option>
      }
    </select>
  </label>
}

view ConversionField(source: Id, edit chosen: Id?) {
  <label>
    "By the conversion"
    <select value={edit @chosen}>
      <option value="">"Choose one…"</option>
      for id, conversion in collection.workshop.conversions {
        if collection.survey.can_make_from(source, id) or @chosen == id {
          <option value="{id}">{conversion.name}</option>
        }
      }
    </select>
  </label>
}

view FormatField(edit chosen: Id?) {
  <label>
    "Format"
    <select value={edit @chosen}>
      <option value="">"Choose one…"</option>
      for id, format in collection.workshop.formats { <option value="{id}">{format.name}</option> }
    </select>
  </label>
}

view CaptureFields(edit draft: FileDraft) {
  <div class="fields" style.--least="10rem">
    for quality in Quality.all {
      follows_the_image = quality.is_of_image and quality != :resolution
      if follows_the_image and @draft.levels.resolution == 0 { continue }
      <label>
        {quality.label}
        <select value={@draft.levels.of(quality)} on.change={@draft.levels.of(quality) = value}>
          for level in reverse (if follows_the_image { 1 } else { 0 })..=quality.top {
            <option value="{level}">{capitalized(level_name(quality, level))}</option>
          }
        </select>
      </label>
    }
  </div>
}

view HandWorkFields(edit draft: FileDraft) {
  <div class="fields">
    <label>
      "Corrected by hand"
      <select value={edit @draft.corrected_part}>
        <option value="">"No"</option>
        <option value="image">"The image was retouched"</option>
        <option value="text">"The text was corrected"</option>
        <option value="contents">"The contents list was corrected"</option>
      </select>
    </label>
    if @draft.corrected_part is not none {
      <label>"What was done" <input autocomplete="off" value={edit @draft.correction_note}/></label>
    }
  </div>
}

fn preview(draft: FileDraft) -> Entry? {
  file = FileDraft { ..draft, name: "Preview" }.file_in(collection.archive) catch _ { return none }
  survey = Survey.of(try edits.with_file(collection.archive, file))
  survey.entries[try survey.position_of(file.id)]
}

view Preview(file: Entry) {
  <section class="preview" aria-label="What it would hold">
    <div class="gauges">
      for quality in Quality.all {
        <div><small>{words.short_label(quality)}</small><Gauge file={file} quality={quality}/></div>
      }
    </div>
    if file.is_false_master() {
      <p>"This would be a false master. {explain.why_false_master(file.lineage)}"</p>
    }
  </section>
}
