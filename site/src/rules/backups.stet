// A file that only has to be copied back mustn't be put through its conversions again. This says so
// by the steps in the outline, and names files by their positions in the survey.
import ./archive { Archive }
import ./assessment { Assessment }
import ./content { Correction }
import ./ids { Id }
import ./needs { needs_of }
import ./quality { Quality }
import ./route { Route, restores, works }
import ./survey { Survey, is_survey_of }
import ./verdict_spec { outdoes }

spec fn is_plain_step(survey: Survey, source: Size, step: Id) -> Bool {
  survey.entries.get(source) is some(input)
    and survey.workshop.conversions.get(step) is some(used)
    and (every quality: Quality { used.effects.of(quality) == :keep })
    and (used.writes is none or used.writes == input.lineage.content.format)
}

// The lower file is the upper one, or descends from it by plain copies alone.
spec fn is_copied_down(survey: Survey, upper: Size, lower: Size) -> Bool {
  decreases lower

  file = survey.entries.get(lower) else return false
  lower == upper
    or (file.holding.origin is :made(making)
      and file.ancestors.last() is some(source)
      and source < lower
      and is_plain_step(survey, source, making.conversion)
      and is_copied_down(survey, upper, source))
}

spec fn are_exact_copies(survey: Survey, one: Size, other: Size) -> Bool {
  survey.entries.get(one) is some(this)
    and survey.entries.get(other) is some(that)
    and (every it: Correction {
      this.lineage.content.corrections.has(it) == that.lineage.content.corrections.has(it)
    })
    and any shared in 0..survey.entries.size {
      is_copied_down(survey, shared, one) and is_copied_down(survey, shared, other)
    }
}

spec fn copies_back(survey: Survey, at: Size, route: Route) -> Bool {
  route.steps.size == 1
    and is_plain_step(survey, route.source, route.steps[0])
    and are_exact_copies(survey, route.source, at)
}

pub proof fn no_exact_backup_is_passed_over(
  archive: Archive,
  assessment: Assessment,
  at: Size,
  backup: Route,
) {
  require is_survey_of(archive, assessment.survey) and at < assessment.verdicts.size

  spec survey = assessment.survey
  spec file = survey.entries[at]

  require copies_back(survey, at, backup) and works(survey, file, backup)
  require needs_of(survey, file).are_met_by(backup.content)

  claim assessment.verdicts[at] is :replaceable(chosen)
    and (copies_back(survey, at, chosen) or outdoes(survey, file, chosen, backup))

  restoring_is_copying_back(archive, survey, at, backup)
}

proof fn restoring_is_copying_back(archive: Archive, survey: Survey, at: Size, route: Route) {
  require is_survey_of(archive, survey) and at < survey.entries.size
  require works(survey, survey.entries[at], route)
  claim restores(survey, survey.entries[at], route) == copies_back(survey, at, route)

  plain_copies_share_an_exemplar(archive, survey, at)
  plain_copies_share_an_exemplar(archive, survey, route.source)
  (source, file) = (survey.entries[route.source], survey.entries[at])
  prove if are_exact_copies(survey, route.source, at) { source.exemplar == file.exemplar }
  prove are_exact_copies(survey, route.source, at) == source.is_exact_copy_of(file)
}

proof fn plain_copies_share_an_exemplar(archive: Archive, survey: Survey, at: Size) {
  require is_survey_of(archive, survey) and at < survey.entries.size
  decreases at

  spec exemplar = survey.entries[at].exemplar
  claim is_copied_down(survey, exemplar, at)
  claim every upper, file in survey.entries {
    if is_copied_down(survey, upper, at) { file.exemplar == exemplar }
  }

  if survey.entries[at].ancestors.last() is some(source) {
    plain_copies_share_an_exemplar(archive, survey, source)
  }
}
