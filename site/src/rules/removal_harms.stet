// What must never come of tidying the outline, said by what each remaining file needs and reads.
import ./archive { Archive }
import ./assessment { Assessment }
import ./consent { is_as_strict }
import ./content { Content }
import ./descent { the_survey_finds_what_is_borne }
import ./heirs { has_good_heir }
import ./ids { Id }
import ./needs { needs_of }
import ./removal { misrecords_nothing, removes_just }
import ./route { Route, works }
import ./survey { Entry, Survey, is_survey_of }

// A collection before and after just one file is removed.
pub data Tidying { before: Archive, was: Assessment, removed: Id, after: Archive, now: Assessment }

// `without_just` claims the last two.
spec fn Tidying.is_real(self) -> Bool {
  is_survey_of(@before, @was.survey)
    and is_survey_of(@after, @now.survey)
    and removes_just(@removed, @before, @after)
    and misrecords_nothing(@was.survey, @now.survey)
}

// The file is at `from` before the removal, and at `to` after it.
spec fn Tidying.moves(self, from: Size, to: Size) -> Bool {
  @after.holdings.get(to) is some(file) and @before.position_of(file.id) == from
}

// Throwing a record away can't make anything safer. An obsolete file whose replacement is removed
// does become its own source again, so this leaves out files that were replaced.
pub proof fn no_file_becomes_replaceable(tidying: Tidying, from: Size, to: Size) {
  require tidying.is_real() and tidying.moves(from, to)
  require not has_good_heir(tidying.was.survey, tidying.was.survey.entries[from])
  claim if tidying.now.verdicts[to] is :replaceable(_) {
    tidying.was.verdicts[from] is :replaceable(_)
  }

  (was, now) = (tidying.was.survey, tidying.now.survey)
  if tidying.now.verdicts[to] is :replaceable(route)
      and tidying.before.position_of(tidying.after.holdings[route.source].id) is some(source) {
    every_file_needs_what_it_did(tidying, from, to)
    every_file_needs_what_it_did(tidying, source, route.source)
    a_file_stays_in_its_work(tidying, from, to)
    a_file_stays_in_its_work(tidying, source, route.source)
    prove works(was, was.entries[from], Route { ..route, source })
    prove needs_of(was, was.entries[from]).are_met_by(route.content)
  }
}

// Most requirements are whatever the file holds, so they could change with no record changing.
pub proof fn every_file_needs_what_it_did(tidying: Tidying, from: Size, to: Size) {
  require tidying.is_real() and tidying.moves(from, to)

  spec was = tidying.was.survey.entries[from]
  spec now = tidying.now.survey.entries[to]
  claim now.lineage.content == was.lineage.content
  claim now.holding.id == was.holding.id and now.holding.condition == was.holding.condition
  claim every made: Content {
    needs_of(tidying.now.survey, now).are_met_by(made)
      == needs_of(tidying.was.survey, was).are_met_by(made)
  }

  prove tidying.was.survey.position_of(now.holding.id) == from
  prove now.lineage.content == was.lineage.content
  the_survey_finds_what_is_borne(tidying.after, tidying.now.survey, to)
  the_same_file_has_the_same_needs(tidying.was.survey, was, tidying.now.survey, now)
}

proof fn the_same_file_has_the_same_needs(before: Survey, was: Entry, after: Survey, now: Entry) {
  require identical(after.workshop, before.workshop) and now.lineage.content == was.lineage.content
  require is_as_strict(now.holding.requirements, was.holding.requirements)
  require every it in was.holding.requirements.waived {
    if now.lineage.content.corrections.has(it) { now.holding.requirements.waived.has(it) }
  }

  claim every made: Content {
    needs_of(after, now).are_met_by(made) == needs_of(before, was).are_met_by(made)
  }
}

proof fn a_file_stays_in_its_work(tidying: Tidying, from: Size, to: Size) {
  require tidying.is_real() and tidying.moves(from, to)
  decreases to
  claim tidying.now.survey.entries[to].work == tidying.was.survey.entries[from].work

  (was, now) = (tidying.was.survey, tidying.now.survey)
  if tidying.after.holdings[to].source() is some(source)
      and tidying.before.position_of(source) is some(source_from)
      and tidying.after.position_of(source) is some(source_to) {
    a_file_stays_in_its_work(tidying, source_from, source_to)
    a_copy_is_of_its_sources_work(tidying.after, now, to)
    a_copy_is_of_its_sources_work(tidying.before, was, from)

    // The file kept its source, or was given the removed file's.
    prove now.entries[to].work == was.entries[source_from].work
    if tidying.before.holdings[from].source() != source
        and tidying.before.position_of(tidying.removed) is some(gone) {
      prove tidying.before.holdings[from].source() == tidying.removed
        and tidying.before.holdings[gone].source() == source
      a_copy_is_of_its_sources_work(tidying.before, was, gone)
    }

    prove was.entries[from].work == was.entries[source_from].work
  }
}

proof fn a_copy_is_of_its_sources_work(archive: Archive, survey: Survey, at: Size) {
  require is_survey_of(archive, survey) and at < archive.holdings.size
  claim if archive.holdings[at].source() is some(source) {
    archive.position_of(source) is some(above)
      and survey.entries[at].work == survey.entries[above].work
  }
}
