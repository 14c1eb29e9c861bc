// What the flag on a false master means to a library, said by comparing the files of a line and
// without trusting their record of losses.
import ./archive { Archive }
import ./assessment { Assessment }
import ./content { Content }
import ./conversion { Conversion }
import ./holding { Holding }
import ./lineage { Lineage, has_clean_record }
import ./needs { needs_of }
import ./plan { Job, can_be_done }
import ./quality { Quality, shortfall }
import ./route { makes_unflagged_master, restores }
import ./survey { Entry, Survey, is_survey_of }
import ./verdict_spec { is_unflagged_rival, restoring_keeps_a_master_true }
import ./warning { false_master_from }

// An officer may let the earlier files go on the strength of a master that isn't flagged.
pub proof fn an_unflagged_master_has_it_all(archive: Archive, survey: Survey, at: Size) {
  require is_survey_of(archive, survey) and at < survey.entries.size

  spec file = survey.entries[at]
  claim if file.holding.is_master and not file.is_false_master() {
    (every quality: Quality {
      file.lineage.looks.of(quality) == file.lineage.content.holds.of(quality)
    })
      and every earlier in file.ancestors {
        has_all_of(file.lineage, survey.entries[earlier].lineage)
      }
  }

  a_clean_record_is_true(archive, survey, at)
}

// A flag that's raised for nothing teaches the officer to ignore the rest.
pub proof fn a_flagged_master_is_poorer(archive: Archive, survey: Survey, at: Size) {
  require is_survey_of(archive, survey) and at < survey.entries.size

  spec file = survey.entries[at]
  claim if file.is_false_master() {
    (any quality: Quality {
      file.lineage.looks.of(quality) > file.lineage.content.holds.of(quality)
    }) or line_has_a_fall(survey, file)
  }

  a_recorded_loss_is_real(archive, survey, at)
}

// A library that follows the plan mustn't trade a true master for a false one when some other job
// would give a true one that's as good. acts.stet shows that the warning foretells the flag.
pub proof fn a_true_master_stays_true(assessment: Assessment, job: Job, rival: Job) {
  spec survey = assessment.survey

  require assessment.verdicts.get(job.file) == some(:replaceable(job.route))
  require rival.file == job.file and can_be_done(survey, rival)
  require false_master_from(survey, job) returns _ and false_master_from(survey, rival) returns _

  spec file = survey.entries[job.file]

  require file.holding.is_master and not file.is_false_master()
  require are_equally_good(file, rival.route.content, job.route.content)

  claim if false_master_from(survey, rival) is none { false_master_from(survey, job) is none }

  // The warning goes by the same facts as the choice of route does.
  prove every it in [job, rival] {
    (false_master_from(survey, it) is none) == makes_unflagged_master(survey, it.route)
  }

  if restores(survey, file, job.route) {
    restoring_keeps_a_master_true(survey, job.file, job.route)
  } else if makes_unflagged_master(survey, rival.route) {
    prove is_unflagged_rival(survey, file, needs_of(survey, file), rival.route, job.route.content)
  }
}

// They're as near to the file, with as much of its hand work and as much foreign retouching.
spec fn are_equally_good(file: Entry, one: Content, other: Content) -> Bool {
  own = file.lineage.content.corrections
  shortfall(one.holds, file.lineage.looks) == shortfall(other.holds, file.lineage.looks)
    and own.count(it => not one.corrections.has(it))
      == own.count(it => not other.corrections.has(it))
    and one.retouching_beyond(own).size == other.retouching_beyond(own).size
}

spec fn has_all_of(later: Lineage, earlier: Lineage) -> Bool {
  (every quality: Quality {
    later.content.holds.of(quality) >= earlier.content.holds.of(quality)
  })
    and every correction in earlier.content.corrections {
      later.content.corrections.has(correction)
    }
}

// This file, or one that it descends from, lacks something that its source has.
spec fn line_has_a_fall(survey: Survey, file: Entry) -> Bool {
  is_a_fall(survey, file) or any earlier in file.ancestors {
    survey.entries.get(earlier) is some(ancestor) and is_a_fall(survey, ancestor)
  }
}

spec fn is_a_fall(survey: Survey, file: Entry) -> Bool {
  file.ancestors.last() is some(at)
    and survey.entries.get(at) is some(source)
    and not has_all_of(file.lineage, source.lineage)
}

proof fn a_clean_record_is_true(archive: Archive, survey: Survey, at: Size) {
  require is_survey_of(archive, survey) and at < survey.entries.size
  decreases at

  spec file = survey.entries[at]
  claim if has_clean_record(file.lineage) {
    every earlier in file.ancestors { has_all_of(file.lineage, survey.entries[earlier].lineage) }
  }

  if file.holding.origin is :made(making) and file.ancestors.last() is some(source) {
    a_clean_record_is_true(archive, survey, source)
    used = archive.workshop.conversions[making.conversion]
    a_copy_records_its_fall(survey.entries[source].lineage, file.holding, used)
  }
}

proof fn a_recorded_loss_is_real(archive: Archive, survey: Survey, at: Size) {
  require is_survey_of(archive, survey) and at < survey.entries.size
  decreases at

  spec file = survey.entries[at]
  claim has_clean_record(file.lineage) or line_has_a_fall(survey, file)

  if file.holding.origin is :made(making) and file.ancestors.last() is some(source) {
    a_recorded_loss_is_real(archive, survey, source)
    corrections_come_from_earlier_files(archive, survey, source)
    used = archive.workshop.conversions[making.conversion]
    a_copy_records_its_fall(survey.entries[source].lineage, file.holding, used)
  }
}

// So the work that's done on a copy can't hide the loss of work that its source had.
proof fn corrections_come_from_earlier_files(archive: Archive, survey: Survey, at: Size) {
  require is_survey_of(archive, survey) and at < survey.entries.size
  decreases at

  spec file = survey.entries[at]
  claim every correction in file.lineage.content.corrections {
    archive.position_of(correction.file) is some(corrected) and corrected <= at
  }

  if file.ancestors.last() is some(source) {
    corrections_come_from_earlier_files(archive, survey, source)
    prove source < at and archive.position_of(file.holding.id) == at
    prove every it in file.lineage.content.corrections {
      it.file == file.holding.id or survey.entries[source].lineage.content.corrections.has(it)
    }
  }
}

proof fn a_copy_records_its_fall(source: Lineage, holding: Holding, used: Conversion) {
  require source.of_copy(holding, used) returns _

  spec copied = source.of_copy(holding, used)
  claim if has_clean_record(copied) { has_clean_record(source) and has_all_of(copied, source) }
  claim if has_clean_record(source) and has_all_of(copied, source) {
    has_clean_record(copied) or any work in source.content.corrections { work.file == holding.id }
  }
}
