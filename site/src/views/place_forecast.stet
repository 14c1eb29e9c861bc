// What losing one place would cost, and what to copy elsewhere first.
import browser
import icons { Icon }
import widgets/toasts
import ../collection
import ../forecast_words { Heading, Line, Section }
import ../navigation
import ../rules/edits
import ../rules/ids { Id }
import ../words

action mark_lost(id: Id, name: Text) {
  skip if running

  count = collection.archive.holdings.count(it => it.is_intact_in(id))
  detail = "The {count.with_noun("intact file", "intact files")} recorded there will be marked damaged. Files with no place stay as they are."
  if not await collection.confirm("Mark “{name}” lost?", detail, "Mark lost") { return }
  if collection.commit(edits.with_place_lost(collection.archive, id)) {
    toasts.show(
      "Marked {count.with_noun("file", "files")} damaged. The plan says what can be remade."
    )
  }
}

pub view PlaceForecast(id: Id, name: Str) {
  live sections = forecast_words.sections(collection.archive, collection.exposure, id)

  fn download() {
    Files.download(File([forecast_words.as_text(name, @sections)], "forecast.txt"))
  }

  <section class="forecast" aria-label="Forecast">
    <header>
      <h3 id="forecast" tabindex="-1">"If {name} were lost"</h3>
      <button on.click={download()}><Icon name={icons.download}/>"Download the forecast"</button>
      <button class="danger" disabled={@sections.is_empty()} on.click={mark_lost(id, name)}>
        <Icon name={icons.flame}/>"Mark this place lost"
      </button>
    </header>
    if @sections.is_empty() { <p class="nothing">{forecast_words.nothing_kept}</p> }
    if @sections.any(section => section.lines.any(it => it.is_unplaced)) {
      <p class="hint">
        "Files of the same works that have no place are counted, since they may be there too."
      </p>
    }
    <div class="lists">
      <div class="stack">
        for section in @sections if section.heading == :rescue { <Lines section={section}/> }
      </div>
      <div class="stack">
        for section in @sections if section.heading != :rescue { <Lines section={section}/> }
      </div>
    </div>
  </section>
}

table hint(heading: Heading, is_empty: Bool) -> Str? {
  :rescue | false => "Copy these elsewhere, and nothing would be lost for good."
  :rescue | true  => "Nothing has to be saved."
  _       | true  => "Nothing."
  _       | false => none
}

view Lines(section: Section) {
  <section data-list={section.heading}>
    <h4>"{section.heading.label} " <small>{section.lines.size.with_commas()}</small></h4>
    if hint(section.heading, section.lines.is_empty()) is some(text) { <p class="hint">{text}</p> }
    <ul>
      for line in section.lines { <FileLine line={line}/> }
    </ul>
  </section>
}

view FileLine(line: Line) {
  <li class="line" data-listed={line.id}>
    <div class="title">
      <button type="button" class="link" on.click={navigation.show_file(line.id)}>
        {line.name}
      </button>
      if line.work is some(work) { <small>{work}</small> }
      if line.is_unplaced { <span class="badge warning">{words.no_place}</span> }
    </div>
    for number, note in line.notes key number { <p>{note}</p> }
    if line.warning is some(warning) {
      <p class="false-master"><Icon name={icons.triangle_alert}/><span>{warning}</span></p>
    }
  </li>
}
