// How a file would be made again, or why it couldn't be.
import ../collection
import ../explain
import ../rules/assessment { Assessment }
import ../rules/ids { Id }
import ../rules/route { Route }
import ../words { conversion_name }
import ./badges { FileLink, FormatChip }

// `children` names the file that the steps start from.
pub view Steps(format: Id, steps: [Id], children: view()) {
  <ol class="steps">
    <li class="source"><span>children()</span><FormatChip id={format}/></li>
    for at, step in steps key at {
      <li>
        <span>{conversion_name(collection.workshop, step)}</span>
        <FormatChip id={collection.workshop.format_after(format, steps[..at + 1])}/>
      </li>
    }
  </ol>
}

pub view WholeRoute(route: Route) {
  source = collection.survey.entries[route.source]

  <Steps format={source.lineage.content.format} steps={route.steps}>
    <FileLink file={source}/>
  </Steps>
}

// `at` is a position in the survey. `children` are only drawn for a file that can't be made again.
pub view Reasons(at: Size, children: view()) {
  file = collection.survey.entries.get(at) else return

  verdict = collection.assessment.verdicts[at]

  <div class="reasons">
    if verdict is :replaceable(route) {
      <WholeRoute route={route}/>
      <p>{explain.comparison(collection.survey, file, route.content)}</p>
    } else {
      <div class="obstacles">
        for number, line in explain.obstacles(collection.survey, file, verdict) key number {
          <p>{line}</p>
        }
      </div>
      if verdict is :falls_short(nearest) {
        <small>"The nearest route"</small>
        <WholeRoute route={nearest}/>
      }
      children()
    }
  </div>
}

// `hopes` is the file's work as it would be with every conversion available.
pub view Hope(file: Id, hopes: Assessment) {
  at = hopes.survey.position_of(file) else return
  :replaceable(route) = hopes.verdicts[at] else return
  missing = collection.workshop.conversions
    .filter((id, it) => route.steps.has(id) and not it.is_available)
    .values()
    .map(it => "“{it.name}”")

  <p class="hope">"It could be remade with {explain.in_a_list(missing)} available again."</p>
}
