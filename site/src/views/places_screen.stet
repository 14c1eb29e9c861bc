// The places where files are kept, and what losing each would cost.
import fields
import icons { Icon }
import extra/data_table { column }
import ../collection
import ../editing
import ../navigation
import ../rules/edits
import ../rules/ids { Id }
import ../rules/record_draft { NameDraft }
import ../rules/workshop { Place }
import ./edit_buttons { EditButtons }
import ./name_form { NameForm }
import ./place_forecast { PlaceForecast }

data Row is fields.Fields {
  id: Id,
  name: Text,
  files: Int,
  intact: Int,
  lost: Int,
  remade: Int,
  replaced: Int,
}

fn count_intact(place: Id?) -> Int {
  collection.archive.holdings.count(it => it.is_intact_in(place))
}

fn row_of(id: Id, place: Place) -> Row {
  forecast = collection.exposure.forecast(id)
  Row {
    id,
    name: place.name,
    files: collection.archive.holdings.count(it => it.place == id),
    intact: count_intact(id),
    lost: forecast.lost.size,
    remade: forecast.remade.size,
    replaced: forecast.replaced.size,
  }
}

pub view PlacesScreen() {
  var form: NameDraft? = none
  live rows = collection.workshop.places.map(row_of)
  live shown = @rows.first_where(row => row.id == navigation.place) else @rows.first()
  live columns = [
    column("name", "Place"),
    column("files", "Files", width: 100),
    column("intact", "Intact", width: 100),
    column("lost", "Lost for good", width: 160),
    column("remade", "Could be remade", width: 180),
    column("replaced", "Already replaced", width: 180),
    data_table.actions_column("Actions", width: 96),
  ]
  live table = data_table.table(@rows, row => "{row.id}", @columns, is_paged: false)

  <div class="reading-room">
    <header>
      <hgroup>
        <h2>"Places"</h2>
        <p>
          "A fire or a failed disk takes many files at once. Choose a place to see what losing it would cost."
        </p>
      </hgroup>
      <button class="primary" on.click={@form = NameDraft { named: :place }}>
        <Icon name={icons.plus}/>"Add a place"
      </button>
    </header>
    <data_table.Table table={@table} label="Places" empty="There are no places yet.">
      view cell(row, field) {
        match field {
          "name" => <button
            class="link row-link"
            aria-current={row.id == @shown?.id}
            on.click={navigation.show_place(row.id)}
          >
            {row.name}
          </button>
          "actions" => <EditButtons
            name={row.name}
            on.edit={@form = NameDraft.of(collection.edition, :place, row.id, row.name)}
            on.remove={editing.remove_place(row.id, row.name)}
          />
          else => "{@table.cell_text(row, field)}"
        }
      }
    </data_table.Table>
    <p class="unplaced">
      "{count_intact(none).with_noun("intact file has", "intact files have")} no place."
    </p>
    if @shown is some(row) { <PlaceForecast id={row.id} name={row.name}/> }
    if @form is some(draft) { <NameForm start={draft} on.close={@form = none}/> }
  </div>
}
