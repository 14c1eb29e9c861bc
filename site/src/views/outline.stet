// Every file, nested under the one that it was made from.
import icons { Icon }
import extra/tree_view
import extra/viewers/trees
import ../collection
import ../editing
import ../navigation
import ../rules/conversion { Id }
import ../rules/quality { Quality }
import ../rules/survey { Entry }
import ../words
import ./badges { FormatChip, StatusBadge, Tags }
import ./gauge { Gauge, Legend }

fn item_of(file: Entry) -> trees.Item {
  trees.Item { id: "{file.holding.id}", label: file.holding.name, starts_open: true }
}

fn id_of(row: Str) -> Id { row.to_int() else panic("a row has its file's id") }

pub view Outline() {
  live content = trees.from_records(
    collection.survey.entries,
    item_of,
    it => it.holding.source().map(id => "{id}"),
  )
  live selected_row = navigation.selected.map(id => "{id}")
  live tree = tree_view.tree(
    @content,
    selected: @selected_row,
    selects_branches: true,
    on.select: navigation.show_file(id_of(value)),
  )

  <section class="outline" aria-label="Outline">
    <header>
      <Summary/>
      <button class="primary small" on.click={editing.add_original()}>
        <Icon name={icons.plus}/>"Add an original"
      </button>
    </header>
    <div class="file headings" aria-hidden="true">
      <span>"File"</span>
      for quality in Quality.all { <span class="quality">{words.short_label(quality)}</span> }
      <span class="outlook">"Can it be remade?"</span>
    </div>
    <tree_view.Rows tree={@tree} label="Files" class="files">
      view row(it) {
        <tree_view.TreeRow tree={@tree} row={it}>
          <FileRow id={id_of(it.id)}/>
        </tree_view.TreeRow>
      }
    </tree_view.Rows>
    <footer><Legend/></footer>
  </section>
}

view Summary() {
  (remade, lost) = (collection.plan.jobs.size, collection.plan.beyond_reach.size)
  false_masters = collection.survey.entries.count(it => it.is_false_master())

  <p class="summary" role="status">
    <span><b>"{collection.survey.entries.size.with_noun("file", "files")}"</b></span>
    if false_masters > 0 {
      <span class="padded">{false_masters.with_noun("false master", "false masters")}</span>
    }
    if remade > 0 { <span>"{remade} to remake"</span> }
    if lost > 0 { <span class="lost">"{lost} that can’t be remade"</span> }
  </p>
  if remade + lost > 0 {
    <button class="link" on.click={navigation.go_to(:plan)}>"See the plan"</button>
  }
}

view FileRow(id: Id) {
  at = collection.survey.position_of(id) else return
  file = collection.survey.entries[at]
  status = collection.assessment.status(at)

  <div
    class="file"
    class.original={file.ancestors.is_empty()}
    class.faded={status is :not_kept | :replaced}
    data-file={id}
  >
    <Rails at={at}/>
    <span class="about">
      <span class="title"><span class="name">{file.holding.name}</span><Tags file={file}/></span>
      <small>
        <FormatChip id={file.lineage.content.format}/>
        " · {words.how_made(collection.workshop, file)}"
      </small>
    </span>
    for quality in Quality.all { <Gauge file={file} quality={quality}/> }
    <span class="outlook"><StatusBadge status={status}/></span>
  </div>
}

// The lines that join a row to its source, and those that pass it on their way to later rows.
view Rails(at: Int) {
  entries = collection.survey.entries
  line = entries[at].ancestors + [Size(at)]

  for depth in 1..line.size {
    source = entries[line[depth - 1]].holding.id
    goes_on = entries[line[depth] + 1..].any(later => later.holding.source() == source)
    if goes_on { <i class="rail" style.--column="{depth}"></i> }
  }
  if line.size > 1 { <i class="rail elbow" style.--column="{line.size - 1}"></i> }
}
