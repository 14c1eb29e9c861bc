// Every file, nested under the one that it was made from.
import icons { Icon }
import extra/tree_view
import extra/tree_view/movable { Movable }
import extra/viewers/trees
import ../collection
import ../editing
import ../navigation
import ../rules/edits { id_of, key_of, source_key_of }
import ../rules/holding { Holding }
import ../rules/ids { Id }
import ../rules/quality { Quality }
import ../words
import ./badges { FormatChip, PlaceChip, StatusBadge, Tags }
import ./gauge { Gauge, Legend }

// It's the closed branches that are remembered, so that a file's first copy is never hidden.
var closed = List<Text>()

fn item_of(file: Holding) -> trees.Item { trees.Item { id: key_of(file), label: file.name } }

pub view Outline() {
  live content = trees.from_records(collection.archive.holdings, item_of, source_key_of)
  live branches = collection.archive.holdings.filter_map(source_key_of)
  live open = @branches.filter(branch => not @closed.has(branch))
  live selected_row = navigation.selected.map(id => "{id}")
  live tree = tree_view.tree(
    @content,
    selected: @selected_row,
    open: @open,
    selects_branches: true,
    on.select: navigation.show_file(id_of(value)),
    on.open: @closed = @branches.filter(branch => not value.has(branch)),
  )

  <section class="outline" aria-label="Outline">
    <header>
      <Summary/>
      <button class="primary small" on.click={editing.add_original()}>
        <Icon name={icons.plus}/>"Add an original"
      </button>
    </header>
    if collection.archive.holdings.is_empty() {
      <div class="blank">
        <Icon name={icons.list_tree}/>
        <h2>"No files yet"</h2>
        <p>
          "Add an original, such as a scan. Then add each copy under the file that it was made from."
        </p>
      </div>
    } else {
      <div class="file headings" aria-hidden="true">
        <span class="about">"File"</span>
        <span class="gauges">
          for quality in Quality.all { <span>{words.short_label(quality)}</span> }
        </span>
        <span class="outlook">"Can it be remade?"</span>
      </div>
      <Movable
        tree={@tree}
        label="Files"
        class="files"
        into_leaves
        on.move={editing.move_file(value)}
      >
        view text(row) { <FileRow id={id_of(row.id)}/> }
      </Movable>
    }
    <footer><Legend/></footer>
  </section>
}

view Summary() {
  (remade, lost) = (collection.plan.jobs.size, collection.plan.beyond_reach.size)
  false_masters = collection.assessment.count_false_masters()

  <p class="summary" role="status">
    <span><b>"{collection.survey.entries.size.with_noun("file", "files")}"</b></span>
    if false_masters > 0 {
      <span class="padded">{false_masters.with_noun("false master", "false masters")}</span>
    }
    if remade > 0 { <span>"{remade} to remake"</span> }
    if lost > 0 { <span class="lost">"{lost} that can’t be remade"</span> }
  </p>
  if remade + lost > 0 {
    <button class="link" on.click={navigation.go_to(:plan)}>"See the plan"</button>
  }
}

view FileRow(id: Id) {
  at = collection.survey.position_of(id) else return
  file = collection.survey.entries[at]
  status = collection.assessment.status(at)

  <div
    class="file"
    class.original={file.ancestors.is_empty()}
    class.faded={status is :not_kept | :replaced}
    data-file={id}
  >
    <Rails at={at}/>
    <span class="about">
      <span class="title"><span class="name">{file.holding.name}</span><Tags file={file}/></span>
      <span class="facts">
        <small>
          <FormatChip id={file.lineage.content.format}/>
          " · {words.how_made(collection.workshop, file)}"
        </small>
        <PlaceChip place={file.holding.place}/>
      </span>
    </span>
    <span class="gauges">
      for quality in Quality.all { <Gauge file={file} quality={quality}/> }
    </span>
    <span class="outlook"><StatusBadge status={status}/></span>
  </div>
}

// The lines that join a row to its source, and those that pass it on their way to later rows.
view Rails(at: Int) {
  entries = collection.survey.entries
  line = entries[at].ancestors + [Size(at)]

  for depth in 1..line.size {
    source = entries[line[depth - 1]].holding.id
    goes_on = entries[line[depth] + 1..].any(later => later.holding.source() == source)
    if goes_on { <i class="rail" style.--column="{depth}"></i> }
  }
  if line.size > 1 { <i class="rail elbow" style.--column="{line.size - 1}"></i> }
}
