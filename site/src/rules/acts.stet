// What the plan's buttons achieve, once the collection has been saved and assessed again.
import ./archive { Archive }
import ./assessment { Assessment }
import ./consent { is_as_strict, keeps_record }
import ./content { Content }
import ./descent {
  a_copy_holds_what_its_steps_make, a_kept_line_holds_the_same, is_made_by, keeps_every_line,
  the_survey_finds_what_is_borne,
}
import ./edits { with_file }
import ./heirs { has_good_heir, has_surviving_heir, is_replaced, stands_in_for }
import ./holding { Holding, Requirements }
import ./needs { is_usable, needs_of, survives }
import ./plan { Job, can_be_done }
import ./remaking { is_newest, settling_for, takes_over, with_job_done }
import ./route { Route, works }
import ./survey { Entry, Survey, is_survey_of }
import ./warning { a_copy_comes_of_its_steps, false_master_from }

// The officer has given something up for good, so the file mustn't still be beyond reach. It may
// turn out to be replaced, by a copy that wasn't good enough until now.
pub proof fn settling_makes_a_file_remakeable(
  before: Archive,
  was: Assessment,
  after: Archive,
  now: Assessment,
  from: Size,
  nearest: Route,
) {
  require is_survey_of(before, was.survey) and is_survey_of(after, now.survey)
  require was.verdicts.get(from) == some(:falls_short(nearest))

  spec file = was.survey.entries[from]

  require settling_for(was.survey, file, nearest.content) returns _

  spec settled = Holding {
    ..file.holding,
    requirements: settling_for(was.survey, file, nearest.content),
  }

  require with_file(before, settled) returns _
    and identical(with_file(before, settled), some(after))

  claim after.position_of(file.holding.id) is some(to)
    and (now.verdicts[to] is :replaceable(_) or is_replaced(now.survey, now.survey.entries[to]))

  prove keeps_every_line(before, after)
  if after.position_of(file.holding.id) is some(to)
      and after.position_of(before.holdings[nearest.source].id) is some(source) {
    a_kept_line_holds_the_same(before, was.survey, after, now.survey, from, to)
    a_kept_line_holds_the_same(before, was.survey, after, now.survey, nearest.source, source)
    the_survey_finds_what_is_borne(after, now.survey, to)
    entry = now.survey.entries[to]
    settled_needs_are_met(was.survey, file, now.survey, entry, nearest.content)
    a_source_stays_usable(
      was.survey,
      file,
      was.survey.entries[nearest.source],
      now.survey,
      entry,
      now.survey.entries[source],
    )
    prove has_good_heir(now.survey, entry) or works(now.survey, entry, Route { ..nearest, source })
  }
}

proof fn settled_needs_are_met(was: Survey, file: Entry, now: Survey, entry: Entry, made: Content) {
  require identical(now.workshop, was.workshop) and entry.lineage.content == file.lineage.content
  require needs_of(was, file).accepts_format(made.format)
  require settling_for(was, file, made) returns _

  spec settled = settling_for(was, file, made)
  spec required = entry.holding.requirements

  require required == Requirements { ..settled, waived: required.waived }
  require every correction in file.lineage.content.corrections {
    if settled.waived.has(correction) { required.waived.has(correction) }
  }

  claim needs_of(now, entry).are_met_by(made)
}

proof fn a_source_stays_usable(
  was: Survey,
  file: Entry,
  source: Entry,
  now: Survey,
  entry: Entry,
  same: Entry,
) {
  require identical(now.workshop, was.workshop) and is_usable(was, source, file)
  require is_unmoved(entry, file) and is_unmoved(same, source)
  claim has_good_heir(now, entry) or is_usable(now, same, entry)
}

spec fn is_unmoved(now: Entry, was: Entry) -> Bool {
  now.holding.id == was.holding.id
    and now.holding.condition == was.holding.condition
    and now.work == was.work
    and now.lineage.content == was.lineage.content
}

// The work has been done, so the plan mustn't ask for it again. plan_for claims `can_be_done` of
// each job.
pub proof fn a_job_that_is_done_replaces_its_file(
  before: Archive,
  was: Assessment,
  after: Archive,
  now: Assessment,
  job: Job,
) {
  require is_survey_of(before, was.survey) and is_survey_of(after, now.survey)
  require can_be_done(was.survey, job)
  require with_job_done(before, job) returns _
    and identical(with_job_done(before, job), some(after))

  spec old_file = before.holdings[job.file]
  claim after.position_of(old_file.id) is some(to) and now.status(to) == :replaced
  claim any newer in now.survey.entries {
    takes_over(newer.holding, old_file) and newer.lineage.content == job.route.content
  }

  spec start = before.holdings[job.route.source].id
  if after.position_of(old_file.id) is some(to)
      and after.position_of(start) is some(source)
      and after.holdings.find_where(
        it => takes_over(it, old_file)
          and is_newest(after, it.id)
          and is_made_by(after, it.id, start, job.route.steps)
      ) is some(newer) {
    a_kept_line_holds_the_same(before, was.survey, after, now.survey, job.file, to)
    a_kept_line_holds_the_same(before, was.survey, after, now.survey, job.route.source, source)
    a_copy_holds_what_its_steps_make(after, now.survey, newer, source, job.route.steps)
    the_survey_finds_what_is_borne(after, now.survey, to)
    prove now.survey.entries[newer].lineage.content == job.route.content
    file = was.survey.entries[job.file]
    prove keeps_record(after, old_file)
    a_good_copy_stands_in(was.survey, file, now.survey.entries[to], now.survey.entries[newer])
    the_newest_replacement_is_an_heir(now.survey, newer, now.survey.entries[to])
  }
}

// `entry` is the file once the copy has been recorded.
proof fn a_good_copy_stands_in(was: Survey, file: Entry, entry: Entry, newer: Entry) {
  require needs_of(was, file).are_met_by(newer.lineage.content)
  require newer.holding.replaces == entry.holding.id and newer.work == entry.work
  require entry.lineage.content == file.lineage.content

  spec asked = file.holding.requirements
  spec required = entry.holding.requirements

  require is_as_strict(required, asked)
  require every correction in file.lineage.content.corrections {
    if asked.waived.has(correction) { required.waived.has(correction) }
  }

  claim stands_in_for(newer, entry)
}

proof fn the_newest_replacement_is_an_heir(survey: Survey, at: Size, file: Entry) {
  require at < survey.entries.size

  spec newer = survey.entries[at]

  require stands_in_for(newer, file) and survives(survey, newer)
  require every other in survey.entries { other.holding.id <= newer.holding.id }

  claim has_good_heir(survey, file) and has_surviving_heir(survey, file)
}

// The officer hears of a false master before doing the work, and is never warned for nothing.
pub proof fn a_job_warns_just_if_its_copy_is_flagged(
  before: Archive,
  was: Survey,
  after: Archive,
  now: Survey,
  job: Job,
) {
  require is_survey_of(before, was) and is_survey_of(after, now) and can_be_done(was, job)
  require with_job_done(before, job) returns _
    and identical(with_job_done(before, job), some(after))
  require false_master_from(was, job) returns _

  spec old_file = before.holdings[job.file]
  claim any newer in now.entries {
    takes_over(newer.holding, old_file)
      and is_newest(after, newer.holding.id)
      and newer.is_false_master() == (false_master_from(was, job) is not none)
  }

  spec start = before.holdings[job.route.source].id
  if after.position_of(start) is some(source)
      and after.holdings.find_where(
        it => takes_over(it, old_file)
          and is_newest(after, it.id)
          and is_made_by(after, it.id, start, job.route.steps)
      ) is some(newer) {
    a_kept_line_holds_the_same(before, was, after, now, job.route.source, source)
    a_copy_comes_of_its_steps(after, now, newer, source, job.route.steps)
    prove now.entries[newer].is_false_master() == (false_master_from(was, job) is not none)
  }
}
