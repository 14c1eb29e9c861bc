// The form that records what a conversion keeps, reduces, discards or adds.
import text_search
import unicode
import widgets/combobox { MultiSelect, Option }
import ../collection
import ../effect_words { effect_name, effects_for }
import ../rules/conversion { Conversion, Effect, Id }
import ../rules/edition { Choice }
import ../rules/edits
import ../rules/file_draft { Problem }
import ../rules/naming { form_problem }
import ../rules/quality { Quality, by_quality }
import ../words { format_name, level_name, removed_name }
import ./choice_field { FormatField }
import ./form_dialog { FormDialog }
import ./specimen { Comparison, Specimen }

const best = by_quality(quality => quality.top)

fn starting_point(id: Id?, format: Id?) -> Conversion {
  if id is some(known) { return collection.workshop.conversions[known] }
  reads: List<Id> = if format is some(given) { [given] } else { [] }
  Conversion { name: "", reads, effects: by_quality(_ => Effect.keep) }
}

fn choose_format(id: Id) -> Choice { collection.edition.choose(:format, id) }

// With nothing `edited`, it adds a conversion, which starts out reading `first_read`, or else any
// format.
pub view ConversionForm(edited: Choice?, first_read: Id? = none, on.saved: Choice, on.close) {
  live id = collection.edition.find(edited)
  var opened_on = starting_point(@id, first_read)

  // The draft's own formats aren't used, since an id may come to mean another format.
  var draft = @opened_on
  var reads = @opened_on.reads.map(choose_format)
  var writes = @opened_on.writes.map(choose_format)
  var has_tried = false
  live names = collection.workshop.conversions.map((other, it) => (other, it.name))
  live has_changed = @id is some(known) and collection.workshop.conversions[known] != @opened_on
  live has_lost_a_format =
    collection.edition.has_lost(@writes) or @reads.any(it => collection.edition.has_lost(it))
  live problem = form_problem(collection.edition, edited, @draft.name, @names, @has_changed)
    else if @has_lost_a_format { Problem.format_gone.message } else { none }

  fn save() {
    @has_tried = true
    if @problem is not none { return }
    saved_id =
      @id else edits.new_id(@names.map(it => it.0)) else panic("form_problem found a free id")
    tidied = Conversion {
      ..@draft,
      name: unicode.trim(@draft.name),
      reads: @reads.map(it => collection.edition.find(it) else panic("no format is lost")),
      writes: collection.edition.find(@writes),
    }

    if not collection.commit(edits.with_conversion(collection.archive, saved_id, tidied)) { return }
    on.saved(collection.edition.choose(:conversion, saved_id))
    on.close()
  }

  <FormDialog
    title={if edited is none { "Add a conversion" } else { "Edit the conversion" }}
    problem={if @has_tried { @problem } else { none }}
    on.save={save()}
    on.close={on.close()}
  >
    <div class="fields">
      <label>
        "Conversion’s name" <input autofocus autocomplete="off" value={edit @draft.name}/>
      </label>
      <LeastResolutionField draft={edit @draft}/>
      <ReadsField reads={edit @reads}/>
      <FormatField label="Writes" blank="The format that it read" chosen={edit @writes}/>
    </div>
    <div class="effects">
      <div class="choices">
        for quality in Quality.all { <EffectField quality={quality} draft={edit @draft}/> }
      </div>
      <Comparison>
        <Specimen levels={best} caption="Before"/>
        <Specimen levels={@draft.holds_after(best)} caption="After"/>
      </Comparison>
    </div>
    if @id is some(known) and edits.files_made_by(collection.archive, known) > 0 {
      <small class="muted">
        "This is also the record of how {edits.files_made_by(collection.archive, known).with_noun("file was", "files were")} made. For a new version of the tool, add another conversion."
      </small>
    }
  </FormDialog>
}

view ReadsField(edit reads: List<Choice>) {
  var search = ""
  live all =
    collection.workshop.formats.map((id, format) => Option { value: "{id}", label: format.name })

  // A format that has gone gets a chip with no id, which goes at the next change to the field.
  live chips = List.filled_by(@reads.size, at => match collection.edition.find(@reads[at]) {
    some(id) => Option { value: "{id}", label: format_name(collection.workshop, id) }
    none => Option { value: "gone-{at}", label: removed_name(:format) }
  })

  <div class="field">
    <label for="reads">"Reads"</label>
    <MultiSelect
      id="reads"
      placeholder={if @reads.is_empty() { "Any format" } else { "" }}
      chosen={@chips}
      options={@all.filter(it => text_search.contains(it.label, @search))}
      on.search={@search = value}
      on.change={@reads = value.filter_map(it => Id.of(try it.value.to_int())).map(choose_format)}
    />
  </div>
}

view LeastResolutionField(edit draft: Conversion) {
  <label>
    "Only worth running on"
    <select value={edit @draft.least_resolution}>
      <option value="0">"Any file"</option>
      for level in 1..=Quality.resolution.top {
        <option value="{level}">"{level_name(:resolution, level)} or better"</option>
      }
    </select>
  </label>
}

view EffectField(quality: Quality, edit draft: Conversion) {
  effect = @draft.effect_on(quality)
  usual = effects_for(quality)
  choices = if usual.has(effect) { usual } else { usual + [effect] }

  <label>
    {quality.label}
    <select
      disabled={
        quality != :resolution and quality.is_of_image and @draft.effects.resolution == :discard
      }
      value={choices.find(effect) else 0}
      on.change={@draft.effects.of(quality) = choices[value]}
    >
      for at, choice in choices key at {
        <option value="{at}">{effect_name(quality, choice)}</option>
      }
    </select>
  </label>
}
