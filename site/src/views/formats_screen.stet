// The formats, where one is marked obsolete and given a successor.
import fields
import icons { Icon }
import extra/data_table { column }
import ../collection
import ../editing
import ../navigation
import ../rules/edits
import ../rules/ids { Id }
import ../rules/record_draft { NameDraft }
import ../rules/workshop { Format, Standing }
import ./edit_buttons { EditButtons }
import ./name_form { NameForm }

data Row is fields.Fields { id: Id, name: Text, files: Int, standing: Standing, successor: Id? }

fn row_of(id: Id, format: Format) -> Row {
  files = collection.survey.entries.count(
    it => it.lineage.content.format == id and it.holding.condition != :not_kept
  )
  Row { id, name: format.name, files, standing: format.standing, successor: format.successor }
}

fn change(id: Id, make_change: fn(edit Format)) {
  var format = copy collection.workshop.formats.get(id) else return
  make_change(edit format)
  collection.commit(edits.with_format(collection.archive, id, format))
}

pub view FormatsScreen() {
  var form: NameDraft? = none
  live rows = collection.workshop.formats.map(row_of)
  live columns = [
    column("name", "Format"),
    column("files", "Files", width: 90),
    column("standing", "Standing", width: 300),
    column("successor", "Once obsolete, move to", width: 260, has_data: false),
    column("plan", "In the plan", width: 260, has_data: false),
    data_table.actions_column("Actions", width: 96),
  ]
  live table = data_table.table(@rows, row => "{row.id}", @columns, is_paged: false)

  <div class="reading-room">
    <header>
      <hgroup>
        <h2>"Formats"</h2>
        <p>
          "Files in an obsolete format have to be remade, but can still be converted. Files in an unreadable one are no use as sources either."
        </p>
      </hgroup>
      <button class="primary" on.click={@form = NameDraft { named: :format }}>
        <Icon name={icons.plus}/>"Add a format"
      </button>
    </header>
    <data_table.Table table={@table} label="Formats" empty="There are no formats yet.">
      view cell(row, field) {
        match field {
          "name" => <b>{row.name}</b>
          "standing" => <StandingButtons row={row}/>
          "successor" => <SuccessorField row={row}/>
          "plan" => <InThePlan format={row.id}/>
          "actions" => <EditButtons
            name={row.name}
            on.edit={@form = NameDraft.of(collection.edition, :format, row.id, row.name)}
            on.remove={editing.remove_format(row.id, row.name)}
          />
          else => "{@table.cell_text(row, field)}"
        }
      }
    </data_table.Table>
    if @form is some(draft) { <NameForm start={draft} on.close={@form = none}/> }
  </div>
}

view StandingButtons(row: Row) {
  <div class="segmented" role="group" aria-label="Standing of {row.name}">
    for standing in Standing.all {
      <button
        class="small"
        class.is-trouble={standing != :current}
        aria-label="{row.name} is {standing.name}"
        aria-pressed={row.standing == standing}
        on.click={change(row.id, it => it.standing = standing)}
      >
        {standing.label}
      </button>
    }
  </div>
}

view SuccessorField(row: Row) {
  <select
    class="successor"
    aria-label="Successor of {row.name}"
    value={row.successor}
    on.change={change(row.id, it => it.successor = value)}
  >
    <option value="">"Any current format"</option>
    for id, format in collection.workshop.formats {
      if id == row.id { continue }
      <option value="{id}">
        {
          if format.standing == :current {
            format.name
          } else {
            "{format.name} ({format.standing.name}, so any)"
          }
        }
      </option>
    }
  </select>
}

fn is_in(format: Id, at: Size) -> Bool {
  collection.survey.entries[at].lineage.content.format == format
}

view InThePlan(format: Id) {
  remade = collection.plan.jobs.count(job => is_in(format, job.file))
  lost = collection.plan.beyond_reach.count(at => is_in(format, at))

  if remade + lost == 0 { return }
  <button class="link" data-format={format} on.click={navigation.go_to(:plan)}>
    if remade > 0 { "{remade} to remake" }
    if remade > 0 and lost > 0 { ", " }
    if lost > 0 { "{lost} can’t be remade" }
  </button>
}
