// The plan in words, for the page and for a text file.
import ./explain
import ./rules/assessment { Assessment }
import ./rules/plan { Plan, Urgency }
import ./rules/survey { Entry, Survey }
import ./words { conversion_name, format_name, full_name }

pub table urgency_note(urgency: Urgency) -> Str? {
  :reads_obsolete => "Do this while its source can still be read."
  :master         => "Masters come before other copies."
  :routine        => none
}

// Says why a file is in the plan.
pub fn cause(survey: Survey, file: Entry) -> Text {
  format = file.lineage.content.format
  standing = survey.workshop.standing(format)
  var causes = List<Text>()
  if file.holding.condition == :damaged { causes.push("it’s damaged") }
  if standing != :current {
    causes.push("{format_name(survey.workshop, format)} is {standing.name}")
  }

  causes.join(" and ")
}

pub fn as_text(assessment: Assessment, plan: Plan) -> Text {
  survey = assessment.survey
  var lines: List<Text> = ["TO REMAKE, IN THIS ORDER"]
  for position in 0..plan.jobs.size { lines.append(job_lines(survey, plan, position)) }
  if plan.jobs.is_empty() { lines.push("Nothing.") }

  lines.push("\nCAN’T BE REMADE")
  for at in plan.beyond_reach {
    file = survey.entries[at]
    lines.push("- {full_name(survey, file)}: {cause(survey, file)}.")
    for reason in explain.obstacles(survey, file, assessment.verdicts[at]) {
      lines.push("  {reason}")
    }
  }

  if plan.beyond_reach.is_empty() { lines.push("Nothing.") }
  lines.join("\n") + "\n"
}

fn job_lines(survey: Survey, plan: Plan, position: Size) -> List<Text> {
  job = plan.jobs[position]
  file = survey.entries[job.file]
  start = if plan.waits_for(position) is some(earlier) {
    "the file from step {earlier + 1}"
  } else {
    survey.entries[job.route.source].holding.name
  }

  steps = plan.own_steps(position).map(step => Text(conversion_name(survey.workshop, step)))
  var lines: List<Text> = [
    "{position + 1}. {full_name(survey, file)}: {cause(survey, file)}.",
    "   From {start}: {steps.join(", then ")}.",
    "   {explain.comparison(survey, file, job.route.content)}",
  ]

  if explain.false_master_warning(survey, job) is some(warning) { lines.push("   {warning}") }
  lines
}
