// The parts of the file form.
import ../collection
import ../rules/content { Part }
import ../rules/edition { Choice }
import ../rules/edits
import ../rules/file_draft { FileDraft, lowest_offered, to_be_placed }
import ../rules/holding { HandWork }
import ../rules/ids { Id }
import ../rules/quality { Quality }
import ../words { capitalized, level_name, part_name }
import ./choice_field { ChoiceField, PlaceField }

pub view SourceField(edit draft: FileDraft) {
  fn choose(made_from: Choice?) {
    @draft = @draft.made_from(collection.edition, collection.survey, made_from)
    if collection.edition.find(@draft.source) is some(source)
        and collection.edition.find(@draft.conversion) is some(chosen)
        and not collection.survey.can_make_from(source, chosen) {
      @draft.conversion = none
    }
  }

  own_branch = if collection.edition.find(@draft.opened_on?.choice) is some(own) {
    edits.branch_of(collection.archive, own)
  } else {
    Set<Id>()
  }

  <ChoiceField
    label="Made from"
    sort={:file}
    blank="Nothing: it’s an original"
    chosen={@draft.source}
    on.choose={choose(value)}
  >
    for file in collection.survey.entries key file.holding.id {
      if own_branch.has(file.holding.id) { continue }
      <option value="{file.holding.id}">{words.full_name(collection.survey, file)}</option>
    }
  </ChoiceField>
}

// While its source is missing, it offers every conversion.
pub view ConversionField(source: Id?, edit chosen: Choice?) {
  <ChoiceField
    label="By the conversion"
    sort={:conversion}
    blank="Choose one…"
    chosen={@chosen}
    on.choose={@chosen = value}
  >
    for id, conversion in collection.workshop.conversions {
      can_run = source.map(it => collection.survey.can_make_from(it, id)) else true
      if can_run or collection.edition.find(@chosen) == id {
        <option value="{id}">{conversion.name}</option>
      }
    }
  </ChoiceField>
}

pub view CaptureFields(edit draft: FileDraft) {
  <div class="fields" style.--least="10rem">
    for quality in Quality.all {
      follows_the_image = quality.is_of_image and quality != :resolution
      if follows_the_image and @draft.levels.resolution == 0 { continue }
      <label>
        {quality.label}
        <select value={@draft.levels.of(quality)} on.change={@draft.levels.of(quality) = value}>
          for level in reverse lowest_offered(quality)..=quality.top {
            <option value="{level}">{capitalized(level_name(quality, level))}</option>
          }
        </select>
      </label>
    }
  </div>
}

pub view PlaceFields(edit draft: FileDraft) {
  fn choose(place: Choice?) {
    @draft.place = place
    if place is none { @draft.also_placed = none }
  }

  <PlaceField label="Place" chosen={@draft.place} on.choose={choose(value)}/>

  id = collection.edition.find(@draft.opened_on?.choice) else return

  if not collection.archive.holdings.any(it => it.source() == id) { return }
  <label>
    <input
      type="checkbox"
      disabled={@draft.place is none}
      checked={@draft.also_placed is not none}
      on.change={
        @draft.also_placed = if checked { to_be_placed(collection.edition, id) } else { none }
      }
    />
    "Also give it to descendants that have no place"
  </label>
}

table hand_work_label(part: Part) -> Str {
  :image    => "The image was retouched"
  :text     => "The text was corrected"
  :contents => "The contents list was corrected"
}

pub view HandWorkFields(edit work: HandWork) {
  <fieldset class="hand-work">
    <legend>"Corrected by hand"</legend>
    for part in Part.all {
      <div class="fields">
        <label>
          <input
            type="checkbox"
            checked={@work.on(part) is not none}
            on.change={@work.record(part, if checked { "" } else { none })}
          />
          {hand_work_label(part)}
        </label>
        if @work.on(part) is some(note) {
          <input
            aria-label="What was done to the {part_name(part)}"
            placeholder="What was done"
            autocomplete="off"
            value={note}
            on.input={@work.record(part, value)}
          />
        }
      </div>
    }
  </fieldset>
}
