// A field that chooses a file, a conversion, a format or a place.
import ../collection
import ../rules/edition { Choice, Sort }
import ../rules/ids { Id }
import ../words

// No record has this id. A choice that has gone needs an option of its own, or the field would show
// whichever record has been given its id since.
const gone = 0

// `blank` is the option for no choice, and `children` are the others, whose values are ids.
pub view ChoiceField(
  label: Str,
  sort: Sort,
  blank: Str,
  chosen: Choice?,
  on.choose: Choice?,
  children: view(),
) {
  fn choose(option: Int?) {
    on.choose(option.map(id => collection.edition.choose(sort, Id(id))))
  }

  is_gone = collection.edition.has_lost(chosen)
  shown: Int? = if is_gone { gone } else { collection.edition.find(chosen) }

  <label>
    {label}
    <select value={shown} on.change={choose(value)}>
      <option value="">{blank}</option>
      children()
      if is_gone {
        <option value="{gone}" disabled>{words.removed_name(sort)}</option>
      }
    </select>
  </label>
}

pub view FormatField(label: Str, blank: Str, edit chosen: Choice?) {
  <ChoiceField
    label={label}
    sort={:format}
    blank={blank}
    chosen={@chosen}
    on.choose={@chosen = value}
  >
    for id, format in collection.workshop.formats { <option value="{id}">{format.name}</option> }
  </ChoiceField>
}

pub view PlaceField(label: Str, chosen: Choice?, on.choose: Choice?) {
  <ChoiceField
    label={label}
    sort={:place}
    blank="None recorded"
    chosen={chosen}
    on.choose={on.choose(value)}
  >
    for id, place in collection.workshop.places { <option value="{id}">{place.name}</option> }
  </ChoiceField>
}
