// Foresees whether the copy that a job makes would be flagged as a false master.
import ./archive { Archive }
import ./descent { is_made_by }
import ./holding { HandWork, Holding }
import ./ids { Id }
import ./lineage { Lineage, has_clean_record }
import ./lossless { loses_any }
import ./padding { saved_as }
import ./plan { Job }
import ./search { run }
import ./survey { Survey, is_survey_of }
import ./workshop { Workshop }

// Returns what the copy would hold and have lost, if it would be a false master.
pub fn false_master_from(survey: Survey, job: Job) -> Lineage? {
  file = survey.entries[job.file].holding
  if not file.is_master { return none }
  made =
    lineage_after(survey.workshop, survey.entries[job.route.source].lineage, job.route.steps, file)
  if made.is_poorer_than_it_looks() { made } else { none }
}

// The copies have no ids yet, so their losses are put down to the file that they'd replace.
pub fn lineage_after(workshop: Workshop, source: Lineage, steps: [Id], file: Holding) -> Lineage {
  claim comes_of(workshop, source, steps, result)

  untouched = Holding { ..file, hand_work: HandWork {} }
  var made = source
  for done, step in steps {
    invariant comes_of(workshop, source, steps[..done], made)

    made = made.of_copy(untouched, workshop.conversions[step])
  }

  made
}

// This settles all that the flag on a master depends on.
pub spec fn comes_of(workshop: Workshop, source: Lineage, steps: [Id], made: Lineage) -> Bool {
  if run(workshop, source.content, steps) is some(content) {
    made.content == content
      and made.looks == saved_as(workshop, source.looks, steps)
      and has_clean_record(made)
        == (has_clean_record(source) and not loses_any(workshop, source.content, steps))
  }
}

pub proof fn a_copy_comes_of_its_steps(
  archive: Archive,
  survey: Survey,
  at: Size,
  source: Size,
  steps: [Id],
) {
  require is_survey_of(archive, survey)
    and at < survey.entries.size
    and source < survey.entries.size
  require is_made_by(archive, archive.holdings[at].id, archive.holdings[source].id, steps)
  decreases steps.size
  claim comes_of(
    archive.workshop,
    survey.entries[source].lineage,
    steps,
    survey.entries[at].lineage,
  )

  if not steps.is_empty() and survey.entries[at].ancestors.last() is some(parent) {
    a_copy_comes_of_its_steps(archive, survey, parent, source, steps[..steps.size - 1])
    prove archive.workshop.conversions.get(steps[steps.size - 1]) is some(used)
      and survey.entries[at].lineage
        == survey.entries[parent].lineage.of_copy(archive.holdings[at], used)
  }
}
