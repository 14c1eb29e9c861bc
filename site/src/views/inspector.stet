// All that's known of the selected file.
import icons { Icon }
import ../collection
import ../editing
import ../explain
import ../navigation
import ../rules/assessment { Status, with_every_conversion }
import ../rules/forecast { depends_on_its_place }
import ../rules/heirs { heir_of, replacement_of }
import ../rules/holding { Condition, Holding }
import ../rules/ids { Id }
import ../rules/survey { Entry }
import ../words
import ./badges { FileLink, FormatChip, PlaceChip, StatusBadge, Tags }
import ./edit_buttons { EditButtons }
import ./ledger { Ledger }
import ./requirements { Requirements }
import ./route { Hope, Reasons }
import ./specimen { Comparison, Specimen }

// These last from one selected file to the next, so a work is only assessed again if it has to be.
live selected_work =
  collection.survey.entries.first_where(it => it.holding.id == navigation.selected)?.work

live hopes = with_every_conversion(
  collection.survey,
  if @selected_work is some(id) { Set.of([id]) } else { Set() },
)

pub view Inspector() {
  <aside class="inspector" aria-label="Selected file" key={navigation.selected}>
    if navigation.selected is some(id) and collection.survey.position_of(id) is some(at) {
      <Details at={at}/>
    } else {
      <p class="empty">"Choose a file to see what it has lost, and how it could be made again."</p>
    }
  </aside>
}

view Details(at: Size) {
  file = collection.survey.entries.get(at) else return

  <header>
    <div class="name">
      <h2>{file.holding.name}</h2>
      <EditButtons
        name="this file"
        on.edit={editing.edit_file(file.holding.id)}
        on.remove={editing.remove_file(file.holding.id)}
      />
    </div>
    <Provenance file={file}/>
    <p class="whereabouts"><PlaceChip place={file.holding.place}/></p>
    <div class="row tags"><Tags file={file}/></div>
  </header>
  <Controls file={file.holding}/>
  <Cautions file={file} status={collection.assessment.status(at)}/>
  if file.holding.place is some(place) and depends_on_its_place(collection.survey, at) {
    <Caution title="Losing {words.place_name(collection.workshop, place)} would lose this file for good.">
      <button class="link" on.click={navigation.show_place(place)}>"See the forecast"</button>
    </Caution>
  }

  original = collection.survey.entries[file.ancestors.first() else at]

  <Comparison>
    if not file.ancestors.is_empty() {
      <Specimen levels={original.lineage.content.holds} caption="As first captured"/>
    }
    <Specimen levels={file.lineage.content.holds} caption="As this file holds it"/>
  </Comparison>
  <Outlook at={at} id={file.holding.id} status={collection.assessment.status(at)}/>
  <section>
    <h3>"What it really holds"</h3>
    <Ledger file={file}/>
  </section>
  <section>
    <h3>"A new copy must have at least"</h3>
    <Requirements file={file}/>
  </section>
}

view Cautions(file: Entry, status: Status) {
  if status == :still_needed and heir_of(collection.survey, file) is some(heir) {
    <Caution title="Keep this file.">
      {explain.trouble_with_heir(collection.survey, collection.survey.entries[heir])}
    </Caution>
  }
  if file.is_false_master() {
    <Caution title="Poorer than it looks.">{explain.why_false_master(file.lineage)}</Caution>
  }
  if file.holding.origin is :made(making)
      and not collection.survey.can_make_from(making.source, making.conversion) {
    <Caution title="Check this record.">"Its conversion doesn’t read its source’s format."</Caution>
  }
}

view Caution(title: Str, children: view()) {
  <p class="caution">
    <Icon name={icons.triangle_alert}/>
    <span><strong>"{title} "</strong>children()</span>
  </p>
}

view Controls(file: Holding) {
  <div class="row controls">
    <div class="segmented" role="group" aria-label="Condition">
      for condition in Condition.all {
        <button
          class="small"
          class.is-trouble={condition == :damaged}
          aria-pressed={file.condition == condition}
          on.click={collection.set_condition(file.id, condition)}
        >
          {condition.label}
        </button>
      }
    </div>
    <button class="small" on.click={editing.add_copy(file.id)}>
      <Icon name={icons.corner_down_right}/>"Add a copy"
    </button>
  </div>
}

view Provenance(file: Entry) {
  <p class="provenance">
    <FormatChip id={file.lineage.content.format}/>
    if file.ancestors.last() is some(source) {
      " made from " <FileLink file={collection.survey.entries[source]}/>
      " by “{words.how_made(collection.workshop, file)}”"
    } else {
      " original"
    }
    if replacement_of(collection.survey, file) is some(newer) {
      ", and replaced by " <FileLink file={newer}/>
    }
  </p>
}

table outlook_title(status: Status) -> Str {
  :replaceable or :irreplaceable or :still_needed => "If this file were lost"
  :to_remake                                      => "How to remake it"
  :beyond_reach                                   => "Why it can’t be remade"
  :replaced or :not_kept                          => "If it were wanted again"
}

view Outlook(at: Size, id: Id, status: Status) {
  <section class="outlook">
    <h3>{outlook_title(status)}<StatusBadge status={status}/></h3>
    <Reasons at={at}><Hope file={id} hopes={@hopes}/></Reasons>
  </section>
}
