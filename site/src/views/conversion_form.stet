// The form that records what a conversion keeps, reduces, discards or adds.
import text_search
import unicode
import widgets/combobox { MultiSelect, Option }
import ../collection
import ../effect_words { effect_name, effects_for }
import ../rules/conversion { Conversion, Effect, Id }
import ../rules/edits
import ../rules/naming { form_problem }
import ../rules/quality { Quality, by_quality }
import ../words { level_name }
import ./form_dialog { FormDialog }
import ./specimen { Comparison, Specimen }

const best = by_quality(quality => quality.top)

fn starting_point(id: Id?, format: Id?) -> Conversion {
  if id is some(known) and collection.workshop.conversions.get(known) is some(saved) {
    return saved
  }

  reads: List<Id> = if format is some(given) { [given] } else { [] }
  Conversion { name: "", reads, effects: by_quality(_ => Effect.keep) }
}

// A new conversion has no `id`, and starts out reading the format in `reads`, or else any.
pub view ConversionForm(id: Id?, reads: Id? = none, on.saved: Id, on.close) {
  var draft = starting_point(id, reads)
  var opened_on = starting_point(id, reads)
  var has_tried = false
  live names = collection.workshop.conversions.map((other, it) => (other, it.name))
  live problem = form_problem(@draft.name, id, @names, starting_point(id, reads) != @opened_on)

  fn save() {
    @has_tried = true
    if @problem is not none { return }
    saved_id =
      id else edits.new_id(@names.map(it => it.0)) else panic("form_problem found a free id")
    tidied = Conversion { ..@draft, name: unicode.trim(@draft.name) }
    if not collection.commit(edits.with_conversion(collection.archive, saved_id, tidied)) { return }
    on.saved(saved_id)
    on.close()
  }

  <FormDialog
    title={if id is none { "Add a conversion" } else { "Edit the conversion" }}
    problem={if @has_tried { @problem } else { none }}
    on.save={save()}
    on.close={on.close()}
  >
    <div class="fields">
      <label>
        "Conversion’s name" <input autofocus autocomplete="off" value={edit @draft.name}/>
      </label>
      <LeastResolutionField draft={edit @draft}/>
      <ReadsField reads={edit @draft.reads}/>
      <WritesField writes={edit @draft.writes}/>
    </div>
    <div class="effects">
      <div class="choices">
        for quality in Quality.all { <EffectField quality={quality} draft={edit @draft}/> }
      </div>
      <Comparison>
        <Specimen levels={best} caption="Before"/>
        <Specimen levels={@draft.holds_after(best)} caption="After"/>
      </Comparison>
    </div>
    if id is some(known) and edits.files_made_by(collection.archive, known) > 0 {
      <small class="muted">
        "This is also the record of how {edits.files_made_by(collection.archive, known).with_noun("file was", "files were")} made. For a new version of the tool, add another conversion."
      </small>
    }
  </FormDialog>
}

view ReadsField(edit reads: List<Id>) {
  var search = ""
  live all =
    collection.workshop.formats.map((id, format) => Option { value: "{id}", label: format.name })

  <div class="field">
    <label for="reads">"Reads"</label>
    <MultiSelect
      id="reads"
      placeholder={if @reads.is_empty() { "Any format" } else { "" }}
      chosen={@reads.filter_map(id => @all.first_where(it => it.value == "{id}"))}
      options={@all.filter(it => text_search.contains(it.label, @search))}
      on.search={@search = value}
      on.change={@reads = value.filter_map(it => Id.of(try it.value.to_int()))}
    />
  </div>
}

view WritesField(edit writes: Id?) {
  <label>
    "Writes"
    <select value={edit @writes}>
      <option value="">"The format that it read"</option>
      for id, format in collection.workshop.formats { <option value="{id}">{format.name}</option> }
    </select>
  </label>
}

view LeastResolutionField(edit draft: Conversion) {
  <label>
    "Only worth running on"
    <select value={edit @draft.least_resolution}>
      <option value="0">"Any file"</option>
      for level in 1..=Quality.resolution.top {
        <option value="{level}">"{level_name(:resolution, level)} or better"</option>
      }
    </select>
  </label>
}

view EffectField(quality: Quality, edit draft: Conversion) {
  effect = @draft.effect_on(quality)
  usual = effects_for(quality)
  choices = if usual.has(effect) { usual } else { usual + [effect] }

  <label>
    {quality.label}
    <select
      disabled={
        quality != :resolution and quality.is_of_image and @draft.effects.resolution == :discard
      }
      value={choices.find(effect) else 0}
      on.change={@draft.effects.of(quality) = choices[value]}
    >
      for at, choice in choices key at {
        <option value="{at}">{effect_name(quality, choice)}</option>
      }
    </select>
  </label>
}
