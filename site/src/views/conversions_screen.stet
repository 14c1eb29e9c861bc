// The conversions, with what each does and whether the library can still run it.
import fields
import icons { Icon }
import extra/data_table { column }
import ../collection
import ../editing
import ../effect_words { effect_name, short_effect_name }
import ../rules/conversion { Conversion }
import ../rules/edits
import ../rules/ids { Id }
import ../rules/quality { Quality }
import ../rules/record_draft { ConversionDraft }
import ../words { format_name, level_name, short_label }
import ./conversion_form { ConversionForm }
import ./edit_buttons { EditButtons }

data Row is fields.Fields { id: Id, name: Text, formats: Text, files: Int, is_available: Bool }

fn row_of(id: Id, conversion: Conversion) -> Row {
  Row {
    id,
    name: conversion.name,
    formats: formats_line(conversion),
    files: edits.files_made_by(collection.archive, id),
    is_available: conversion.is_available,
  }
}

fn formats_line(conversion: Conversion) -> Text {
  reads = conversion.reads.map(id => Text(format_name(collection.workshop, id)))
  var line = if reads.is_empty() { "Any format" } else { reads.join(", ") }
  if conversion.least_resolution > 0 {
    line.add(" of {level_name(:resolution, conversion.least_resolution)} or better")
  }

  "{line} → {if conversion.writes is some(id) { format_name(collection.workshop, id) } else { "the same" }}"
}

fn set_available(id: Id, is_available: Bool) {
  conversion = copy collection.workshop.conversions.get(id) else return
  collection.commit(edits.with_conversion(collection.archive, id, Conversion {
    ..conversion,
    is_available,
  }))
}

pub view ConversionsScreen() {
  var form: ConversionDraft? = none
  live rows = collection.workshop.conversions.map(row_of)
  live columns = [
    column("name", "Conversion", width: 300, cell_class: "wrap"),
    column("is_available", "Available", width: 112),
  ]
    + Quality.all.map(
      quality => column(quality.name, short_label(quality), width: 110, has_data: false)
    )
    + [column("files", "Files", width: 64), data_table.actions_column("Actions", width: 88)]
  live table = data_table.table(@rows, row => "{row.id}", @columns, is_paged: false)

  <div class="reading-room">
    <header>
      <hgroup>
        <h2>"Conversions"</h2>
        <p>
          "What each one does to a file. Switch one off when the library can no longer run it, and no plan will count on it."
        </p>
      </hgroup>
      <button class="primary" on.click={@form = ConversionDraft {}}>
        <Icon name={icons.plus}/>"Add a conversion"
      </button>
    </header>
    <data_table.Table table={@table} label="Conversions" empty="There are no conversions yet.">
      view cell(row, field) {
        if Quality.from_name(field) is some(quality) {
          <EffectCell id={row.id} quality={quality}/>
        } else {
          match field {
            "name" => <span class="conversion"><b>{row.name}</b><small>{row.formats}</small></span>
            "is_available" => <input
              type="checkbox"
              role="switch"
              aria-label="{row.name} is available"
              checked={row.is_available}
              on.change={set_available(row.id, checked)}
            />
            "actions" => <EditButtons
              name={row.name}
              on.edit={@form = ConversionDraft.of(collection.edition, row.id)}
              on.remove={editing.remove_conversion(row.id, row.name)}
            />
            else => "{@table.cell_text(row, field)}"
          }
        }
      }
    </data_table.Table>
    if @form is some(draft) { <ConversionForm start={draft} on.close={@form = none}/> }
  </div>
}

view EffectCell(id: Id, quality: Quality) {
  effect = collection.workshop.conversions.get(id)?.effect_on(quality) else return

  <span
    class="effect"
    class.loses={effect is :reduce(_) | :discard}
    class.adds={effect is :add}
    class.pads={effect is :pad(_)}
    data-conversion={id}
    data-tip={effect_name(quality, effect)}
  >
    {short_effect_name(quality, effect)}
  </span>
}
