// The parts of the file form.
import ../collection
import ../rules/archive { is_known_place }
import ../rules/content { Part }
import ../rules/conversion { Id }
import ../rules/edits
import ../rules/file_draft { FileDraft, lowest_offered }
import ../rules/holding { HandWork }
import ../rules/quality { Quality }
import ../words { capitalized, level_name, part_name }

pub view SourceField(edit draft: FileDraft) {
  fn choose(made_from: Id?) {
    @draft = @draft.made_from(collection.survey, made_from)
    if @draft.source is some(source)
        and @draft.conversion is some(chosen)
        and not collection.survey.can_make_from(source, chosen) {
      @draft.conversion = none
    }
  }

  own_branch = if @draft.opened_on is some(own) {
    edits.branch_of(collection.archive, own.id)
  } else {
    Set<Id>()
  }

  <label>
    "Made from"
    <select value={@draft.source} on.change={choose(value)}>
      <option value="">"Nothing: it’s an original"</option>
      for file in collection.survey.entries key file.holding.id {
        if own_branch.has(file.holding.id) { continue }
        <option value="{file.holding.id}">{words.full_name(collection.survey, file)}</option>
      }
    </select>
  </label>
}

pub view ConversionField(source: Id, edit chosen: Id?) {
  <label>
    "By the conversion"
    <select value={edit @chosen}>
      <option value="">"Choose one…"</option>
      for id, conversion in collection.workshop.conversions {
        if collection.survey.can_make_from(source, id) or @chosen == id {
          <option value="{id}">{conversion.name}</option>
        }
      }
    </select>
  </label>
}

pub view FormatField(edit chosen: Id?) {
  <label>
    "Format"
    <select value={edit @chosen}>
      <option value="">"Choose one…"</option>
      for id, format in collection.workshop.formats { <option value="{id}">{format.name}</option> }
    </select>
  </label>
}

pub view CaptureFields(edit draft: FileDraft) {
  <div class="fields" style.--least="10rem">
    for quality in Quality.all {
      follows_the_image = quality.is_of_image and quality != :resolution
      if follows_the_image and @draft.levels.resolution == 0 { continue }
      <label>
        {quality.label}
        <select value={@draft.levels.of(quality)} on.change={@draft.levels.of(quality) = value}>
          for level in reverse lowest_offered(quality)..=quality.top {
            <option value="{level}">{capitalized(level_name(quality, level))}</option>
          }
        </select>
      </label>
    }
  </div>
}

pub view PlaceField(label: Str, chosen: Id?, on.choose: Id?) {
  <label>
    {label}
    <select value={chosen} on.change={on.choose(value)}>
      <option value="">"None recorded"</option>
      for id, place in collection.workshop.places { <option value="{id}">{place.name}</option> }
      if chosen is some(id) and not is_known_place(collection.workshop, id) {
        <option value="{id}">"A place that has been removed"</option>
      }
    </select>
  </label>
}

pub view PlaceFields(edit draft: FileDraft) {
  fn choose(place: Id?) {
    @draft.place = place
    if place is none { @draft.also_placed = none }
  }

  <PlaceField label="Place" chosen={@draft.place} on.choose={choose(value)}/>

  id = @draft.opened_on?.id else return

  if not collection.archive.holdings.any(it => it.source() == id) { return }
  <label>
    <input
      type="checkbox"
      disabled={@draft.place is none}
      checked={@draft.also_placed is not none}
      on.change={
        @draft.also_placed = if checked {
          edits.unplaced_descendants(collection.archive, id)
        } else {
          none
        }
      }
    />
    "Also give it to descendants that have no place"
  </label>
}

table hand_work_label(part: Part) -> Str {
  :image    => "The image was retouched"
  :text     => "The text was corrected"
  :contents => "The contents list was corrected"
}

pub view HandWorkFields(edit work: HandWork) {
  <fieldset class="hand-work">
    <legend>"Corrected by hand"</legend>
    for part in Part.all {
      <div class="fields">
        <label>
          <input
            type="checkbox"
            checked={@work.on(part) is not none}
            on.change={@work.record(part, if checked { "" } else { none })}
          />
          {hand_work_label(part)}
        </label>
        if @work.on(part) is some(note) {
          <input
            aria-label="What was done to the {part_name(part)}"
            placeholder="What was done"
            autocomplete="off"
            value={note}
            on.input={@work.record(part, value)}
          />
        }
      </div>
    }
  </fieldset>
}
