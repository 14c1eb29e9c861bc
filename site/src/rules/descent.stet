// What a file holds follows from its own line alone, so an edit elsewhere doesn't change it.
import ./archive { Archive }
import ./content { Correction, carries }
import ./holding { HandWork }
import ./ids { Id }
import ./lineage { has_clean_record, is_hand_work_on }
import ./search { run }
import ./survey { Survey, is_survey_of }

// The file at this position has the correction, which was made on it or passed down to it.
pub spec fn bears(archive: Archive, at: Size, correction: Correction) -> Bool {
  decreases at

  file = archive.holdings.get(at) else return false
  is_hand_work_on(file, correction)
    or (file.origin is :made(making)
      and archive.position_of(making.source) is some(source)
      and source < at
      and archive.workshop.conversions.get(making.conversion) is some(used)
      and carries(used, correction.part)
      and bears(archive, source, correction))
}

// Each file is still there, made in the same way, though it may have moved in the outline.
pub spec fn keeps_every_line(before: Archive, after: Archive) -> Bool {
  identical(after.workshop, before.workshop) and every was in before.holdings {
    after.position_of(was.id) is some(at)
      and after.holdings[at].origin == was.origin
      and after.holdings[at].hand_work == was.hand_work
  }
}

// The same, but any hand work apart from this correction may have changed.
pub spec fn keeps_lines_for(correction: Correction, before: Archive, after: Archive) -> Bool {
  identical(after.workshop, before.workshop) and every was in before.holdings {
    after.position_of(was.id) is some(at)
      and after.holdings[at].origin == was.origin
      and is_hand_work_on(after.holdings[at], correction) == is_hand_work_on(was, correction)
  }
}

// The file is recorded as made from `source` by just these conversions, with no work by hand.
pub spec fn is_made_by(archive: Archive, id: Id, source: Id, steps: [Id]) -> Bool {
  decreases steps.size

  last = steps.last() else return id == source
  archive.position_of(id) is some(at)
    and archive.holdings[at].hand_work == HandWork {}
    and archive.holdings[at].origin is :made(making)
    and making.conversion == last
    and is_made_by(archive, making.source, source, steps[..steps.size - 1])
}

pub proof fn the_survey_finds_what_is_borne(archive: Archive, survey: Survey, at: Size) {
  require is_survey_of(archive, survey) and at < survey.entries.size
  decreases at
  claim every correction: Correction {
    survey.entries[at].lineage.content.corrections.has(correction) == bears(archive, at, correction)
  }

  if survey.entries[at].ancestors.last() is some(source) {
    the_survey_finds_what_is_borne(archive, survey, source)
  }
}

pub proof fn a_kept_line_bears_the_same(
  before: Archive,
  after: Archive,
  was: Size,
  now: Size,
  correction: Correction,
) {
  require keeps_lines_for(correction, before, after)
  require was < before.holdings.size and after.position_of(before.holdings[was].id) == now
  decreases was
  claim bears(after, now, correction) == bears(before, was, correction)

  if before.holdings[was].origin is :made(making)
      and before.position_of(making.source) is some(source_was)
      and after.position_of(making.source) is some(source_now) {
    a_kept_line_bears_the_same(before, after, source_was, source_now, correction)
  }
}

pub proof fn a_kept_line_holds_the_same(
  before: Archive,
  was: Survey,
  after: Archive,
  now: Survey,
  from: Size,
  to: Size,
) {
  require is_survey_of(before, was) and is_survey_of(after, now) and keeps_every_line(before, after)
  require from < before.holdings.size and after.position_of(before.holdings[from].id) == to
  decreases from
  claim now.entries[to].work == was.entries[from].work
  claim now.entries[to].lineage.content == was.entries[from].lineage.content
  claim now.entries[to].lineage.looks == was.entries[from].lineage.looks
  claim has_clean_record(now.entries[to].lineage) == has_clean_record(was.entries[from].lineage)

  if before.holdings[from].origin is :made(making)
      and before.position_of(making.source) is some(source_from)
      and after.position_of(making.source) is some(source_to) {
    a_kept_line_holds_the_same(before, was, after, now, source_from, source_to)
  }
}

pub proof fn a_kept_line_has_the_same_steps(
  before: Archive,
  after: Archive,
  id: Id,
  source: Id,
  steps: [Id],
) {
  require keeps_every_line(before, after) and is_made_by(before, id, source, steps)
  decreases steps.size
  claim is_made_by(after, id, source, steps)

  if not steps.is_empty()
      and before.position_of(id) is some(at)
      and before.holdings[at].origin is :made(making) {
    a_kept_line_has_the_same_steps(before, after, making.source, source, steps[..steps.size - 1])
  }
}

// So the outline shows of a new copy just what the plan promised.
pub proof fn a_copy_holds_what_its_steps_make(
  archive: Archive,
  survey: Survey,
  at: Size,
  source: Size,
  steps: [Id],
) {
  require is_survey_of(archive, survey)
    and at < survey.entries.size
    and source < survey.entries.size
  require is_made_by(archive, archive.holdings[at].id, archive.holdings[source].id, steps)
  decreases steps.size
  claim survey.entries[at].work == survey.entries[source].work
  claim if run(archive.workshop, survey.entries[source].lineage.content, steps) is some(made) {
    survey.entries[at].lineage.content == made
  }

  if not steps.is_empty() and survey.entries[at].ancestors.last() is some(parent) {
    a_copy_holds_what_its_steps_make(archive, survey, parent, source, steps[..steps.size - 1])

    // With no work by hand, the last copy holds just what its conversion makes.
    prove archive.workshop.conversions.get(steps[steps.size - 1]) is some(used)
      and survey.entries[at].lineage.content == survey.entries[parent].lineage.content.after(used)
  }
}
