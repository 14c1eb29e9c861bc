// A row of pips that shows how much of one quality a file holds, and what became of the rest.
import ../rules/quality { Level, Quality }
import ../rules/survey { Entry }
import ../words { level_name, short_level_name }

pub table Pip  | label: Str {
  held         | "Held"
  added        | "Added by machine"
  lost_here    | "Lost here"
  lost_earlier | "Lost earlier"
  padded       | "Only looks held"
  never_held   | "Never had"
}

pub fn pip_at(file: Entry, quality: Quality, rung: Int) -> Pip {
  lineage = file.lineage
  if rung <= lineage.content.holds.of(quality) {
    return if lineage.added_at.of(quality) is none { :held } else { :added }
  }

  if rung <= lineage.looks.of(quality) { return :padded }
  loss = lineage.losses.last_where(it => it.quality == quality and it.to < rung <= it.from)
    else return :never_held
  if loss.at == file.holding.id { :lost_here } else { :lost_earlier }
}

// Says in words all that the pips show.
fn summary(file: Entry, quality: Quality) -> Text {
  lineage = file.lineage
  var text = "{quality.label}: {level_name(quality, lineage.content.holds.of(quality))}"
  if lineage.added_at.of(quality) is not none { text.add(", newly added") }
  if lineage.overstates(quality) {
    text.add(", saved as {level_name(quality, lineage.looks.of(quality))}")
  }

  if lineage.has_lost(quality) {
    text.add(". Its line lost {level_name(quality, lineage.peak(quality))}")
  }

  text
}

pub view Gauge(file: Entry, quality: Quality) {
  level = file.lineage.content.holds.of(quality)
  is_lost = file.lineage.has_lost(quality)

  <span
    class="gauge"
    class.has-loss={is_lost}
    class.is-absent={level == 0 and not is_lost}
    role="img"
    aria-label={summary(file, quality)}
    data-tip={summary(file, quality)}
  >
    <Pips file={file} quality={quality}/>
    <span class="reading">{short_level_name(quality, level)}</span>
  </span>
}

pub view Pips(file: Entry, quality: Quality) {
  <span class="pips">
    for rung in 1..=quality.top { <i class="pip" data-pip={pip_at(file, quality, rung)}></i> }
  </span>
}

pub view Legend() {
  <ul class="legend" aria-label="Key to the gauges">
    for pip in Pip.all { <li><i class="pip" data-pip={pip}></i>{pip.label}</li> }
  </ul>
}
