// What must never happen to a library that trusts the word "replaced". The first two claims are
// about a file's heir. The others overlap them, and each says what it adds. They take the line of
// replacements from heirs.stet's `follows`, and what's in the plan from `must_be_remade`.
import ./archive { Archive }
import ./assessment { Assessment }
import ./heirs { follows, has_good_heir, is_enough_for, is_heir }
import ./ids { Id, highest_id }
import ./needs { must_be_remade }
import ./quality { Quality }
import ./survey { Entry, Survey, is_survey_of }

// What the officer gave up on a later copy wasn't given up on this file. So it only stays out of
// the plan for an heir that has all that it requires, and which is sound or is in the plan itself.
// This says nothing of a file that's sound or isn't kept, or of the replacements in between.
pub proof fn nothing_is_given_up_along_the_way(assessment: Assessment, at: Size) {
  require at < assessment.verdicts.size and assessment.status(at) returns _
  require every entry in assessment.survey.entries {
    must_be_remade(assessment.survey, entry) returns _
  }

  spec survey = assessment.survey
  spec file = survey.entries[at]
  claim if file.holding.condition != :not_kept
      and not is_sound(survey, file)
      and assessment.status(at) is not :to_remake | :beyond_reach {
    any heir in survey.entries {
      can_take_the_place_of(survey, heir, file)
        and (is_sound(survey, heir) or must_be_remade(survey, heir))
    }
  }

  prove every position, heir in survey.entries {
    if is_heir(survey, position, file) and is_enough_for(survey, heir, file) {
      can_take_the_place_of(survey, heir, file)
        and (is_sound(survey, heir) or must_be_remade(survey, heir))
    }
  }
}

// An officer who reads "replaced" may delete an intact file. So one that has taken its place is
// intact and can be read, and has all that this one requires.
pub proof fn an_intact_file_is_replaced_only_by_a_good_one(assessment: Assessment, at: Size) {
  require at < assessment.verdicts.size

  spec survey = assessment.survey
  spec file = survey.entries[at]
  claim if assessment.status(at) == :replaced and file.holding.condition == :intact {
    any heir in survey.entries {
      can_take_the_place_of(survey, heir, file)
        and heir.holding.condition == :intact
        and survey.workshop.formats.get(heir.lineage.content.format)?.standing
          is some(:current | :obsolete)
    }
  }
}

// An officer who reads "replaced" stops caring for a file. So however often it has been remade
// since, the library still has a sound file to succeed it, or the plan is asking for one. Only this
// claim says so of a file that isn't kept, or of a sound one that reads "still needed".
pub proof fn a_replaced_file_has_an_heir(assessment: Assessment, at: Size) {
  require at < assessment.verdicts.size

  spec survey = assessment.survey
  claim if assessment.status(at) is :replaced | :still_needed {
    has_heir(survey, survey.entries[at].holding.id)
  }

  replacements_lead_to_an_heir(survey, survey.entries[at])
}

// A damaged file mustn't leave the plan for a copy of something else, or for a poorer one. Only
// this claim says so of its direct replacement, so a poor one isn't excused by a good heir further
// on. The copy is newer, so that two damaged files can't excuse each other.
pub proof fn no_quality_is_lost_to_a_replacement(
  archive: Archive,
  assessment: Assessment,
  at: Size,
) {
  require is_survey_of(archive, assessment.survey) and at < assessment.verdicts.size

  spec file = assessment.survey.entries[at]
  spec required = file.holding.requirements.levels
  claim if file.holding.condition == :damaged
      and assessment.status(at) is not :to_remake | :beyond_reach {
    any newer in assessment.survey.entries {
      newer.holding.replaces == file.holding.id
        and newer.holding.id > file.holding.id
        and newer.work == file.work
        and every quality: Quality {
          newer.lineage.content.holds.of(quality)
            >= (required.of(quality) else file.lineage.content.holds.of(quality))
        }
    }
  }
}

// Its hand work has to live on in a direct replacement too, whatever the file's own condition.
pub proof fn no_work_is_lost_to_a_replacement(assessment: Assessment, at: Size) {
  require at < assessment.verdicts.size

  spec file = assessment.survey.entries[at]
  claim if assessment.status(at) is :replaced | :still_needed {
    any newer in assessment.survey.entries {
      newer.holding.replaces == file.holding.id
        and every correction in file.lineage.content.corrections {
          newer.lineage.content.corrections.has(correction)
            or file.holding.requirements.waived.has(correction)
        }
    }
  }
}

proof fn replacements_lead_to_an_heir(survey: Survey, file: Entry) {
  decreases highest_id - file.holding.id
  claim if has_good_heir(survey, file) { has_heir(survey, file.holding.id) }

  prove every newer in survey.entries {
    if newer.holding.replaces == file.holding.id and has_good_heir(survey, newer) {
      has_heir(survey, newer.holding.id)
    }
  } by {
    if newer.holding.replaces == file.holding.id { replacements_lead_to_an_heir(survey, newer) }
  }
}

spec fn has_heir(survey: Survey, id: Id) -> Bool {
  decreases highest_id - id

  any newer in survey.entries {
    newer.holding.replaces == id
      and newer.holding.id > id
      and (is_sound(survey, newer)
        or must_be_remade(survey, newer)
        or has_heir(survey, newer.holding.id))
  }
}

spec fn is_sound(survey: Survey, file: Entry) -> Bool {
  file.holding.condition == :intact
    and survey.workshop.formats.get(file.lineage.content.format)?.standing == :current
}

spec fn can_take_the_place_of(survey: Survey, heir: Entry, file: Entry) -> Bool {
  (had, has) = (file.lineage.content, heir.lineage.content)
  required = file.holding.requirements
  heir.holding.id > file.holding.id
    and follows(survey, heir.holding.id, file.holding.id)
    and heir.work == file.work
    and (every quality: Quality {
      has.holds.of(quality) >= (required.levels.of(quality) else had.holds.of(quality))
    })
    and (every correction in had.corrections {
      has.corrections.has(correction) or required.waived.has(correction)
    })
    and every correction in has.corrections {
      correction.part != :image
        or had.corrections.has(correction)
        or required.accepts_foreign_retouching
        or follows(survey, correction.file, file.holding.id)
    }
}
