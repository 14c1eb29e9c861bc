// The forecast in the ticket's own words. It assesses the whole collection for every question.
import ./archive { Archive }
import ./assessment { Assessment }
import ./conversion { Id }
import ./fixtures { archive_of }
import ./needs { good_heirs_of }
import ./survey { Survey }

pub fn top_down(survey: Survey) -> List<Size> {
  List
    .filled_by(survey.entries.size, at => Size(at))
    .sorted_by(at => survey.entries[at].ancestors + [at])
}

pub fn struck(archive: Archive, place: Id) -> List<Size> {
  survey = Survey.of(archive)
  intact = top_down(survey).filter(at => archive.holdings[at].condition == :intact)
  there = intact.filter(at => archive.holdings[at].place == place)
  works = there.map(at => survey.entries[at].work)
  intact.filter(
    at => there.has(at)
      or (archive.holdings[at].place is none and works.has(survey.entries[at].work))
  )
}

pub fn supposing(archive: Archive, damaged: [Size]) -> Assessment {
  var files = archive.holdings
  for at in damaged { files[at].condition = :damaged }
  Assessment.of(archive_of(files, workshop: archive.workshop))
}

pub fn lost_for_good(archive: Archive, damaged: [Size]) -> List<Size> {
  (was, now) = (Assessment.of(archive), supposing(archive, damaged))
  top_down(was.survey).filter(at => match now.status(at) {
    :beyond_reach => damaged.has(at) or was.status(at) != :beyond_reach
    :replaced => damaged.has(at)
      and not good_heirs_of(now.survey, now.survey.entries[at]).any(heir => lives_on(now, heir))
    else => false
  })
}

fn lives_on(now: Assessment, at: Size) -> Bool {
  heir = now.survey.entries[at]
  standing = now.survey.workshop.formats[heir.lineage.content.format].standing
  (heir.holding.condition == :intact and standing != :unreadable) or now.status(at) == :to_remake
}

pub fn rescue_list(archive: Archive, place: Id) -> List<Size> {
  survey = Survey.of(archive)
  all = struck(archive, place)
  var aging = List<Size>(), lesser = List<Size>(), masters = List<Size>()
  for at in all.reversed() {
    file = survey.entries[at]
    if archive.workshop.formats[file.lineage.content.format].standing is :obsolete | :unreadable {
      aging.push(at)
    } else if not file.holding.is_master or file.is_false_master() {
      lesser.push(at)
    } else {
      masters.push(at)
    }
  }

  var let_go = List<Size>()
  for at in aging + lesser + masters {
    if lost_for_good(archive, let_go + [at]).is_empty() { let_go.push(at) }
  }

  all.filter(at => not let_go.has(at))
}
