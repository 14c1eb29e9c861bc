// The form that records what a conversion keeps, reduces, discards or adds.
import text_search
import widgets/combobox { MultiSelect, Option }
import ../collection
import ../effect_words { effect_name, effects_for }
import ../rules/edition { Choice }
import ../rules/edits
import ../rules/ids { Id }
import ../rules/quality { Quality, by_quality }
import ../rules/record_draft { ConversionDraft }
import ../words { format_name, level_name, removed_name }
import ./choice_field { FormatField }
import ./record_form { RecordForm }
import ./specimen { Comparison, Specimen }

const best = by_quality(quality => quality.top)

fn choose_format(id: Id) -> Choice { collection.edition.choose(:format, id) }

pub view ConversionForm(start: ConversionDraft, on.saved: Choice, on.close) {
  var draft = start
  live id = collection.edition.find(@draft.opened_on?.choice)

  <RecordForm
    title={if @draft.opened_on is none { "Add a conversion" } else { "Edit the conversion" }}
    draft={edit @draft}
    on.saved={on.saved(value)}
    on.close={on.close()}
  >
    <div class="fields">
      <label>
        "Conversion’s name" <input autofocus autocomplete="off" value={edit @draft.name}/>
      </label>
      <LeastResolutionField draft={edit @draft}/>
      <ReadsField reads={edit @draft.reads}/>
      <FormatField label="Writes" blank="The format that it read" chosen={edit @draft.writes}/>
    </div>
    <div class="effects">
      <div class="choices">
        for quality in Quality.all { <EffectField quality={quality} draft={edit @draft}/> }
      </div>
      <Comparison>
        <Specimen levels={best} caption="Before"/>
        <Specimen levels={@draft.preview().holds_after(best)} caption="After"/>
      </Comparison>
    </div>
    if @id is some(known) and edits.files_made_by(collection.archive, known) > 0 {
      <small class="muted">
        "This is also the record of how {edits.files_made_by(collection.archive, known).with_noun("file was", "files were")} made. For a new version of the tool, add another conversion."
      </small>
    }
  </RecordForm>
}

view ReadsField(edit reads: List<Choice>) {
  var search = ""
  live all =
    collection.workshop.formats.map((id, format) => Option { value: "{id}", label: format.name })

  // A format that has gone gets a chip with no id, which goes at the next change to the field.
  live chips = List.filled_by(@reads.size, at => match collection.edition.find(@reads[at]) {
    some(id) => Option { value: "{id}", label: format_name(collection.workshop, id) }
    none => Option { value: "gone-{at}", label: removed_name(:format) }
  })

  <div class="field">
    <label for="reads">"Reads"</label>
    <MultiSelect
      id="reads"
      placeholder={if @reads.is_empty() { "Any format" } else { "" }}
      chosen={@chips}
      options={@all.filter(it => text_search.contains(it.label, @search))}
      on.search={@search = value}
      on.change={@reads = value.filter_map(it => Id.of(try it.value.to_int())).map(choose_format)}
    />
  </div>
}

view LeastResolutionField(edit draft: ConversionDraft) {
  <label>
    "Only worth running on"
    <select value={edit @draft.least_resolution}>
      <option value="0">"Any file"</option>
      for level in 1..=Quality.resolution.top {
        <option value="{level}">"{level_name(:resolution, level)} or better"</option>
      }
    </select>
  </label>
}

view EffectField(quality: Quality, edit draft: ConversionDraft) {
  effect = @draft.preview().effect_on(quality)
  usual = effects_for(quality)
  choices = if usual.has(effect) { usual } else { usual + [effect] }

  <label>
    {quality.label}
    <select
      disabled={
        quality != :resolution and quality.is_of_image and @draft.effects.resolution == :discard
      }
      value={choices.find(effect) else 0}
      on.change={@draft.effects.of(quality) = choices[value]}
    >
      for at, choice in choices key at {
        <option value="{at}">{effect_name(quality, choice)}</option>
      }
    </select>
  </label>
}
