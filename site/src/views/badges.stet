// The small labels that a file has wherever it's shown.
import icons { Icon }
import ../collection
import ../navigation
import ../rules/assessment { Status }
import ../rules/ids { Id }
import ../rules/survey { Entry }
import ../words

pub view StatusBadge(status: Status) {
  <span class="verdict" data-status={status}>
    match status {
      :replaceable => <Icon name={icons.refresh_cw}/>
      :irreplaceable => <Icon name={icons.gem}/>
      :to_remake => <Icon name={icons.wrench}/>
      :beyond_reach => <Icon name={icons.octagon_x}/>
      :replaced => <Icon name={icons.check}/>
      :still_needed => <Icon name={icons.life_buoy}/>
      :not_kept => <Icon name={icons.circle_dashed}/>
    }
    {status.label}
  </span>
}

pub view Tags(file: Entry) {
  standing = collection.workshop.standing(file.lineage.content.format)

  if file.is_false_master() {
    <span class="tag caution"><Icon name={icons.triangle_alert}/>"False master"</span>
  } else if file.holding.is_master {
    <span class="tag">"Master"</span>
  }
  if file.holding.condition == :damaged { <span class="tag alarm">"Damaged"</span> }
  if standing != :current { <span class="tag alarm">{standing.label}</span> }
  if not file.holding.hand_work.parts().is_empty() {
    <span class="tag handmade"><Icon name={icons.pen_tool}/>"By hand"</span>
  } else if not file.lineage.content.corrections.is_empty() {
    <span
      class="tag handmade inherited"
      role="img"
      aria-label="Carries hand corrections"
      data-tip="Carries hand corrections made earlier"
    >
      <Icon name={icons.pen_tool}/>
    </span>
  }
  if not file.lineage.dropped.is_empty() { <span class="tag alarm">"Corrections lost"</span> }
}

pub view FormatChip(id: Int) {
  <span class="format">{words.format_name(collection.workshop, id)}</span>
}

pub view PlaceChip(place: Id?) {
  <span class="kept-in" class.unknown={place is none}>
    <Icon name={icons.map_pin}/><span>{words.place_name(collection.workshop, place)}</span>
  </span>
}

pub view FileLink(file: Entry) {
  <button type="button" class="link" on.click={navigation.show_file(file.holding.id)}>
    {file.holding.name}
  </button>
}
