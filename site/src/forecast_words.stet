// A place's forecast in words, for the page and for a text file.
import ./explain
import ./plan_words { cause }
import ./rules/archive { Archive }
import ./rules/assessment { Assessment }
import ./rules/forecast { Exposure, Forecast, aftermath }
import ./rules/heirs { good_heirs_of }
import ./rules/ids { Id }
import ./rules/plan { Job, urgency_of }
import ./rules/rescue { rescue_list }
import ./rules/survey { Entry, Survey }
import ./words { conversion_name, file_name, place_name }

pub table Heading | label: Str {
  rescue          | "Rescue list"
  lost            | "Lost for good"
  remade          | "Could be remade"
  replaced        | "Already replaced"
}

// An original has no `work` to name. `is_unplaced` marks a struck file that has no place.
pub data Line {
  key id: Id,
  name: Text,
  work: Text?,
  is_unplaced: Bool,
  notes: List<Text> = [],
  warning: Text? = none,
}

pub data Section { key heading: Heading, lines: List<Line> }

pub const nothing_kept = "No intact file is kept there."

// Returns no sections if the place has no intact file.
pub fn sections(archive: Archive, exposure: Exposure, place: Id) -> List<Section> {
  foreseen = exposure.forecast(place)
  if not foreseen.struck.has(true) { return [] }
  now = aftermath(archive, foreseen)
  [
    Section {
      heading: :rescue,
      lines: rescue_list(exposure, foreseen).map(at => line_for(now.survey, foreseen, at)),
    },
    Section { heading: :lost, lines: foreseen.lost.map(at => lost_line(now, foreseen, at)) },
    Section { heading: :remade, lines: foreseen.remade.map(at => remade_line(now, foreseen, at)) },
    Section {
      heading: :replaced,
      lines: foreseen.replaced.map(at => line_for(now.survey, foreseen, at)),
    },
  ]
}

fn line_for(survey: Survey, foreseen: Forecast, at: Size) -> Line {
  file = survey.entries[at]
  Line {
    id: file.holding.id,
    name: file.holding.name,
    work: if file.ancestors.is_empty() { none } else { file_name(survey, file.work) },
    is_unplaced: foreseen.struck[at] and file.holding.place is none,
  }
}

fn lost_line(now: Assessment, foreseen: Forecast, at: Size) -> Line {
  (survey, file) = (now.survey, now.survey.entries[at])
  var line = line_for(survey, foreseen, at)
  if now.status(at) == :replaced {
    line.notes.push(lost_heirs(now, file))
    return line
  }

  if not foreseen.struck[at] {
    line.notes.push(
      "It’s waiting to be remade, as {cause(survey, file)}, and would lose its sources."
    )
  }

  line.notes.append(explain.obstacles(survey, file, now.verdicts[at]))
  line
}

// The file is lost, so any heir that could be remade would fall short of it.
fn lost_heirs(now: Assessment, file: Entry) -> Text {
  heirs = good_heirs_of(now.survey, file)
  poorer = heirs.filter(at => now.status(at) == :to_remake)
  gone = heirs.filter(at => not poorer.has(at))
  var fates = List<Text>()
  if not gone.is_empty() {
    fates.push("{heirs_named(now.survey, gone)} would be of no use, and couldn’t be remade.")
  }

  if not poorer.is_empty() {
    which = if poorer.size == 1 { "it" } else { "each" }
    fates.push(
      "{heirs_named(now.survey, poorer)} would be of no use, and a new copy of {which} would fall short of this file’s requirements."
    )
  }

  "It’s been replaced, but its {fates.join(" Its ")}"
}

fn heirs_named(survey: Survey, heirs: [Size]) -> Text {
  noun = if heirs.size == 1 { "heir" } else { "heirs" }
  "{noun} {explain.in_a_list(heirs.map(at => survey.entries[at].holding.name))}"
}

fn remade_line(now: Assessment, foreseen: Forecast, at: Size) -> Line {
  :replaceable(route) = now.verdicts[at] else panic("a file that could be remade has a route")
  survey = now.survey
  source = survey.entries[route.source].holding
  steps = route.steps.map(step => Text(conversion_name(survey.workshop, step)))
  job = Job { file: at, route, urgency: urgency_of(survey, at, route) }
  Line {
    ..line_for(survey, foreseen, at),
    notes: [
      "From {source.name}, in {place_name(survey.workshop, source.place)}: {steps.join(", then ")}.",
    ],
    warning: explain.false_master_warning(survey, job),
  }
}

pub fn as_text(place: Str, listed: [Section]) -> Text {
  var lines: List<Text> = ["If {place} were lost"]
  if listed.is_empty() { lines.push(nothing_kept) }
  for section in listed {
    lines.push("\n{section.heading.label.upper_ascii()}")
    for line in section.lines { lines.append(line_as_text(line)) }
    if section.lines.is_empty() { lines.push("Nothing.") }
  }

  lines.join("\n") + "\n"
}

fn line_as_text(line: Line) -> List<Text> {
  var title = "- {line.name}"
  if line.work is some(work) { title += " ({work})" }
  if line.is_unplaced { title += ": {words.no_place}" }
  var lines: List<Text> = [title]
  for note in line.notes { lines.push("  {note}") }
  if line.warning is some(warning) { lines.push("  {warning}") }
  lines
}
