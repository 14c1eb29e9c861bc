// The forecast in the ticket's own words. It assesses the whole collection for every question.
import ./archive { Archive }
import ./assessment { Assessment }
import ./content { Content }
import ./fixtures { archive_of }
import ./heirs { good_heirs_of }
import ./ids { Id }
import ./needs { may_be_source, needs_of }
import ./quality { Quality }
import ./search { outcomes_from }
import ./survey { Entry, Survey }

pub fn top_down(survey: Survey) -> List<Size> {
  List
    .filled_by(survey.entries.size, at => Size(at))
    .sorted_by(at => survey.entries[at].ancestors + [at])
}

pub fn struck(archive: Archive, place: Id) -> List<Size> {
  survey = Survey.of(archive)
  intact = top_down(survey).filter(at => archive.holdings[at].condition == :intact)
  there = intact.filter(at => archive.holdings[at].place == place)
  works = there.map(at => survey.entries[at].work)
  intact.filter(
    at => there.has(at)
      or (archive.holdings[at].place is none and works.has(survey.entries[at].work))
  )
}

pub fn supposing(archive: Archive, damaged: [Size]) -> Assessment {
  var files = archive.holdings
  for at in damaged { files[at].condition = :damaged }
  Assessment.of(archive_of(files, workshop: archive.workshop))
}

pub fn lost_for_good(archive: Archive, damaged: [Size]) -> List<Size> {
  (was, now) = (Assessment.of(archive), supposing(archive, damaged))
  top_down(was.survey).filter(at => match now.status(at) {
    :beyond_reach => damaged.has(at) or was.status(at) != :beyond_reach
    :replaced => damaged.has(at)
      and not good_heirs_of(now.survey, now.survey.entries[at]).any(heir => lives_on(now, heir, at))
    else => false
  })
}

fn lives_on(now: Assessment, at: Size, replaced: Size) -> Bool {
  (survey, heir) = (now.survey, now.survey.entries[at])
  standing = survey.workshop.formats[heir.lineage.content.format].standing
  if heir.holding.condition == :intact and standing != :unreadable { return true }
  remakes = survey.entries
    .filter(source => may_be_source(survey, source, heir))
    .flat_map(source => outcomes_from(survey.workshop, source.lineage.content))
    .filter(it => needs_of(survey, heir).are_met_by(it.content))

  now.status(at) == :to_remake
    and remakes.any(it => would_do(survey, it.content, heir, survey.entries[replaced]))
}

// Judges a new copy of the heir by the old file's own requirements, in whatever format.
fn would_do(survey: Survey, made: Content, heir: Entry, file: Entry) -> Bool {
  var replacements = List<Id>(), id = heir.holding.id
  while id != file.holding.id {
    replacements.push(id)
    id = survey.entries.first_where(it => it.holding.id == id)?.holding.replaces
      else panic("an heir leads back to its file")
  }

  (had, required) = (file.lineage.content, file.holding.requirements)
  foreign = made.retouching_beyond(had.corrections).filter(it => not replacements.has(it.file))
  Quality.all.all(it => made.holds.of(it) >= (required.levels.of(it) else had.holds.of(it)))
    and had.corrections.all(it => made.corrections.has(it) or required.waived.has(it))
    and (foreign.is_empty() or required.accepts_foreign_retouching)
}

pub fn rescue_list(archive: Archive, place: Id) -> List<Size> {
  survey = Survey.of(archive)
  all = struck(archive, place)
  var aging = List<Size>(), lesser = List<Size>(), masters = List<Size>()
  for at in all.reversed() {
    file = survey.entries[at]
    if archive.workshop.formats[file.lineage.content.format].standing is :obsolete | :unreadable {
      aging.push(at)
    } else if not file.holding.is_master or file.is_false_master() {
      lesser.push(at)
    } else {
      masters.push(at)
    }
  }

  var let_go = List<Size>()
  for at in aging + lesser + masters {
    if lost_for_good(archive, let_go + [at]).is_empty() { let_go.push(at) }
  }

  all.filter(at => not let_go.has(at))
}
