// How a file would be made again, or why it couldn't be.
import ../collection
import ../explain
import ../rules/conversion { Id }
import ../rules/needs { needs_of }
import ../rules/verdict { Route }
import ../words { conversion_name, format_name }
import ./badges { FileLink, FormatChip }

// `children` names the file that the steps start from.
pub view Steps(format: Id, steps: [Id], children: view()) {
  <ol class="steps">
    <li class="source"><span>children()</span><FormatChip id={format}/></li>
    for at, step in steps key at {
      <li>
        <span>{conversion_name(collection.workshop, step)}</span>
        <FormatChip id={collection.workshop.format_after(format, steps[..at + 1])}/>
      </li>
    }
  </ol>
}

pub view WholeRoute(route: Route) {
  source = collection.survey.entries[route.source]

  <Steps format={source.lineage.content.format} steps={route.steps}>
    <FileLink file={source}/>
  </Steps>
}

// `at` is a position in the survey.
pub view Reasons(at: Size) {
  file = collection.survey.entries.get(at) else return

  <div class="reasons">
    match collection.assessment.verdicts[at] {
      :replaceable(route) => {
        <WholeRoute route={route}/>
        <p>{explain.comparison(collection.survey, file, route.content)}</p>
      }
      :falls_short(route) => {
        <p>"The nearest that any route comes is this:"</p>
        <WholeRoute route={route}/>
        <ul class="unmet">
          for line in explain.unmet(collection.survey, file, route.content) { <li>{line}</li> }
        </ul>
      }
      :no_route => {
        format = needs_of(collection.survey, file).format
        wanted = if format is some(id) {
          format_name(collection.workshop, id)
        } else {
          "a current format"
        }
        <p>"No available conversions lead from a surviving file of this work to {wanted}."</p>
      }
      :no_source => <p>"No other file of this work is intact and readable."</p>
    }
    if collection.assessment.verdicts[at] is not :replaceable(_) { <Hope at={at}/> }
  </div>
}

view Hope(at: Size) {
  :replaceable(route) = collection.hopes.verdicts[at] else return
  missing = collection.workshop.conversions
    .filter((id, it) => route.steps.has(id) and not it.is_available)
    .values()
    .map(it => "“{it.name}”")

  <p class="hope">"It could be remade with {explain.in_a_list(missing)} available again."</p>
}
