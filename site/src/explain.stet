// The sentences that say what a file has lost, and how a new copy would compare with it.
import ./rules/content { Content, Correction }
import ./rules/lineage { Lineage, Loss }
import ./rules/needs { needs_of }
import ./rules/plan { Job }
import ./rules/quality { Levels, Quality }
import ./rules/removal { Misrecord }
import ./rules/survey { Entry, Survey }
import ./rules/verdict { Verdict }
import ./rules/warning { false_master_from }
import ./words { file_name, format_name, level_name, where_made }

pub fn in_a_list(items: [Text]) -> Text {
  last = items.last() else return ""
  if items.size == 1 { last } else { "{items[..items.size - 1].join(", ")} and {last}" }
}

fn named(levels: Levels, qualities: [Quality]) -> Text {
  in_a_list(qualities.map(quality => Text(level_name(quality, levels.of(quality)))))
}

pub fn why_false_master(lineage: Lineage) -> Text {
  if padding_in(lineage) is some((looks, holds)) {
    return "It’s saved as {looks}, but really holds {holds}."
  }

  "It’s called a master, but its line has lost {lost_by(lineage)}."
}

// Returns what a job has to say if its copy would be flagged.
pub fn false_master_warning(survey: Survey, job: Job) -> Text? {
  made = try false_master_from(survey, job)
  why = if padding_in(made) is some((looks, holds)) {
    "It would be saved as {looks}, but hold {holds}."
  } else {
    "Its line would have lost {lost_by(made)}."
  }

  "The new copy would be a false master. {why}"
}

// Names what the padded qualities are saved as, and what they hold.
fn padding_in(lineage: Lineage) -> (Text, Text)? {
  padded = Quality.all.filter(quality => lineage.overstates(quality))
  if padded.is_empty() { return none }
  (named(lineage.looks, padded), named(lineage.content.holds, padded))
}

fn lost_by(lineage: Lineage) -> Text {
  lost = Quality.all.filter(quality => lineage.has_lost(quality))
  if lost.is_empty() { return "hand corrections" }
  named(quality.by_quality(it => lineage.peak(it)), lost)
}

pub fn trouble_with_heir(survey: Survey, heir: Entry) -> Text {
  format = heir.lineage.content.format
  var troubles = List<Text>()
  if heir.holding.condition == :damaged { troubles.push("damaged") }
  if survey.workshop.standing(format) == :unreadable {
    troubles.push("in {format_name(survey.workshop, format)}, which is unreadable")
  }

  "Its heir {heir.holding.name} is {in_a_list(troubles)}."
}

// Returns a line for each thing that happened to one quality in the file's line.
pub fn history(survey: Survey, lineage: Lineage, quality: Quality) -> List<Text> {
  var lines =
    lineage.losses.filter(loss => loss.quality == quality).map(loss => loss_line(survey, loss))
  if lineage.added_at.of(quality) is some(at) {
    lines.push(
      if lineage.has_lost(quality) {
        "Made anew at {file_name(survey, at)}, which doesn’t bring back what was lost"
      } else {
        "Added at {file_name(survey, at)}"
      }
    )
  }

  if lineage.overstates(quality) {
    lines.push("Saved as {level_name(quality, lineage.looks.of(quality))}, which restores nothing")
  }

  lines
}

fn loss_line(survey: Survey, loss: Loss) -> Text {
  verb = if loss.to == 0 { "Lost" } else { "Down from" }
  "{verb} {level_name(loss.quality, loss.from)} at {file_name(survey, loss.at)}"
}

pub fn correction_name(survey: Survey, correction: Correction) -> Text {
  "the hand corrections made in {where_made(survey, correction)}"
}

fn retouching_name(survey: Survey, retouching: [Correction]) -> Text {
  "the retouching done in {in_a_list(retouching.map(it => Text(file_name(survey, it.file))))}"
}

// Returns a sentence for each thing that stops the file from being made again.
pub fn obstacles(survey: Survey, file: Entry, verdict: Verdict) -> List<Text> {
  match verdict {
    :replaceable(_) => []
    :falls_short(route) => unmet(survey, file, route.content)
    :no_route => {
      format = needs_of(survey, file).format
      wanted = if format is some(id) {
        format_name(survey.workshop, id)
      } else {
        "a current format"
      }

      ["No available conversions lead from a surviving file of this work to {wanted}."]
    }
    :no_source => ["No other file of this work is intact and readable."]
  }
}

fn unmet(survey: Survey, file: Entry, made: Content) -> List<Text> {
  needs = needs_of(survey, file)
  lower = Quality.all.filter(it => made.holds.of(it) < needs.levels.of(it))
  missing = needs.corrections.filter(it => not made.corrections.has(it))
  var reasons = lower.map(
    it => "It needs {named(needs.levels, [it])}, and the nearest route gives {named(made.holds, [it])}."
  ) + missing.map(it => "It needs {correction_name(survey, it)}, which no conversion can repeat.")

  refused = needs.refused_retouching(made)
  if not refused.is_empty() {
    reasons.push("The nearest route would bring in {retouching_name(survey, refused)}.")
  }

  reasons
}

// Says how a copy that meets the file's requirements would differ from the file.
pub fn comparison(survey: Survey, file: Entry, made: Content) -> Text {
  now = file.lineage.content
  higher = Quality.all.filter(it => made.holds.of(it) > now.holds.of(it))
  lower = Quality.all.filter(it => made.holds.of(it) < now.holds.of(it))
  given_up = lower.map(it => named(now.holds, [it]))
    + now.corrections
      .filter(it => not made.corrections.has(it))
      .map(it => correction_name(survey, it))

  var sentences = List<Text>()
  if not higher.is_empty() {
    sentences.push("The new copy would be better, with {named(made.holds, higher)}.")
  }

  if not given_up.is_empty() {
    sentences.push("Its requirements let it give up {in_a_list(given_up)}.")
  }

  foreign = made.retouching_beyond(now.corrections)
  if not foreign.is_empty() {
    sentences.push("The new copy would carry {retouching_name(survey, foreign)}.")
  }

  if sentences.is_empty() {
    "The new copy would hold all that this one does."
  } else {
    sentences.join(" ")
  }
}

// Says why the file with this name can't be removed without its copies.
pub fn why_it_stays(survey: Survey, name: Str, wrong: Misrecord) -> Text {
  (real, seems) = (wrong.was.lineage, wrong.now.lineage)
  mistake = match wrong.mistake {
    :holds(it) => "seem to hold {named(seems.content.holds, [it])}, though it really holds {named(real.content.holds, [it])}"
    :looks(it) => "seem to be saved as {named(seems.looks, [it])}, though it’s saved as {named(real.looks, [it])}"
    :corrections => wrong_corrections(survey, real.content.corrections, seems.content.corrections)
    :format => "seem to be in {format_name(survey.workshop, seems.content.format)}, though it’s in {format_name(survey.workshop, real.content.format)}"
    :forgotten_loss(it) => "no longer show that its line has lost {level_name(it, real.peak(it))}"
    :unflagged => "no longer be flagged as a false master, though its line has lost {lost_by(real)}"
  }

  "“{name}” can’t be removed by itself. Without that step in its line, “{wrong.was.holding.name}” would {mistake}."
}

fn wrong_corrections(survey: Survey, real: [Correction], seeming: [Correction]) -> Text {
  if real.first_where(it => not seeming.has(it)) is some(hidden) {
    return "no longer show that it carries {correction_name(survey, hidden)}"
  }

  regained = seeming.filter(it => not real.has(it)).map(it => correction_name(survey, it))
  "seem to carry {in_a_list(regained)}, which it has lost"
}
