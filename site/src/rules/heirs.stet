// When a file counts as replaced, and by which file.
//
// A replacement is a newer file that's on record as taking over from an older one, and is good
// enough to. Following replacements to the end gives the older file's heirs. It's only replaced if
// one of those is a good heir, which still meets its own requirements.
import ./content { Content, Correction }
import ./ids { Id, highest_id }
import ./needs { Needs, needs_of, survives }
import ./quality { Quality }
import ./survey { Entry, Survey }

pub fn is_replaced(survey: Survey, file: Entry) -> Bool {
  claim result == has_good_heir(survey, file)

  heir_of(survey, file) is not none
}

// Returns the position of an heir that's enough for the file, and of one that survives if any does.
pub fn heir_of(survey: Survey, file: Entry) -> Size? {
  claim (result is not none) == has_good_heir(survey, file)
  claim if result is some(at) {
    survey.entries.get(at) is some(heir)
      and is_heir(survey, at, file)
      and is_enough_for(survey, heir, file)
  }

  claim has_surviving_heir(survey, file)
    == (result is some(at) and survives(survey, survey.entries[at]))

  enough = good_heirs_of(survey, file)
  enough.first_where(at => survives(survey, survey.entries[at])) else enough.first()
}

// Returns the positions of the heirs that are enough for the file.
pub fn good_heirs_of(survey: Survey, file: Entry) -> List<Size> {
  claim every at in result { at < survey.entries.size }
  claim every at, heir in survey.entries {
    result.has(at) == (is_heir(survey, at, file) and is_enough_for(survey, heir, file))
  }

  heirs_of(survey, file).filter(at => meets_needs_of(survey, survey.entries[at], file))
}

// Returns the replacement that is the file's heir, or that leads to it.
pub fn replacement_of(survey: Survey, file: Entry) -> read Entry? {
  claim (result is not none) == has_good_heir(survey, file)
  claim if result is some(newer) {
    survey.entries.has(newer)
      and stands_in_for(newer, file)
      and (newer.holding.condition != :not_kept or has_good_heir(survey, newer))
  }

  heir = survey.entries[try heir_of(survey, file)].holding.id
  prove any newer in survey.entries { hands_on_to(survey, newer, heir, file) }
  for done, other in survey.entries {
    invariant every at in 0..done { not hands_on_to(survey, survey.entries[at], heir, file) }

    if not is_good_replacement(survey, other, file) { continue }
    if other.holding.condition == :not_kept and not is_replaced(survey, other) { continue }
    if not line_between(survey, other.holding.id, heir).is_empty() { return other }
  }

  none
}

// Returns what the file asks of this heir, and so of any new copy of it.
pub fn needs_of_heir(survey: Survey, heir: Id, file: Entry) -> Needs {
  claim every has: Content {
    result.are_met_by(has) == would_do_for(survey, heir, has, file)
  }

  line = line_between(survey, file.holding.id, heir)
  needs_of_replacement(
    needs_of(survey, file),
    line.map(id => Correction { file: id, part: :image }),
  )
}

fn heirs_of(survey: Survey, file: Entry) -> List<Size> {
  decreases highest_id - file.holding.id
  claim every heir: Size { result.has(heir) == is_heir(survey, heir, file) }

  if not survey.succeeded.has(file.holding.id) { return [] }
  var heirs = List<Size>()
  for at, newer in survey.entries {
    // Only heirs are listed, and none that an earlier entry leads to is missed.
    invariant every heir in heirs { is_heir(survey, heir, file) }
    invariant every done in 0..at {
      earlier = survey.entries[done]
      if stands_in_for(earlier, file) {
        if has_good_heir(survey, earlier) {
          every heir: Size {
            if is_heir(survey, heir, earlier) { heirs.has(heir) }
          }
        } else {
          earlier.holding.condition == :not_kept or heirs.has(done)
        }
      }
    }

    if not is_good_replacement(survey, newer, file) { continue }
    later = heirs_of(survey, newer)
    is_passed_on = later.any(heir => meets_needs_of(survey, survey.entries[heir], newer))
    prove is_passed_on == has_good_heir(survey, newer)
    if is_passed_on {
      heirs.append(later)
    } else if newer.holding.condition != :not_kept {
      heirs.push(at)
    }
  }

  heirs
}

// A later edit can show that a replacement isn't good enough after all, and then it doesn't count.
// It may be retouched itself, so only the retouching that it inherits counts against it.
fn is_good_replacement(survey: Survey, newer: Entry, file: Entry) -> Bool {
  claim result == stands_in_for(newer, file)

  newer.holding.replaces == file.holding.id
    and newer.work == file.work
    and needs_of_replacement(needs_of(survey, file), [
      Correction { file: newer.holding.id, part: :image },
    ]).are_met_by(newer.lineage.content)
}

fn meets_needs_of(survey: Survey, heir: Entry, file: Entry) -> Bool {
  claim result == is_enough_for(survey, heir, file)

  // Most heirs have no retouching to excuse, which saves tracing their line.
  needs_of_replacement(needs_of(survey, file), []).are_met_by(heir.lineage.content)
    or needs_of_heir(survey, heir.holding.id, file).are_met_by(heir.lineage.content)
}

// A replacement's format is left out, since it joins the plan itself if that becomes obsolete.
// The `excused` retouching is no obstacle.
fn needs_of_replacement(needs: Needs, excused: [Correction]) -> Needs {
  Needs { ..needs, format: none, permitted: needs.permitted.map(known => known + excused.list()) }
}

// Returns the line of replacements from one file to another, with both ends, if there is one.
fn line_between(survey: Survey, earlier: Id, later: Id) -> List<Id> {
  decreases highest_id - earlier
  claim result.is_empty() == not follows(survey, later, earlier)
  claim every id: Id {
    result.has(id) == (follows(survey, id, earlier) and follows(survey, later, id))
  }

  if later == earlier { return [earlier] }
  var line = List<Id>()
  for done, next in survey.entries {
    invariant every id: Id {
      line.has(id)
        == (follows(survey, later, id) and any it in survey.entries[..done] {
          it.holding.replaces == earlier and follows(survey, id, it.holding.id)
        })
    }

    if next.holding.replaces == earlier {
      line.append(line_between(survey, next.holding.id, later))
    }
  }

  if not line.is_empty() { line.push(earlier) }
  line
}

// The newer file is recorded as this one's replacement, is of the same work, holds the levels and
// the corrections that this one requires, and inherits no retouching that's refused.
pub spec fn stands_in_for(newer: Entry, file: Entry) -> Bool {
  newer.holding.replaces == file.holding.id
    and newer.work == file.work
    and has_all_required(newer.lineage.content, file)
    and every correction in newer.lineage.content.corrections {
      is_welcome_in(correction, file) or correction.file == newer.holding.id
    }
}

spec fn has_all_required(has: Content, file: Entry) -> Bool {
  (had, required) = (file.lineage.content, file.holding.requirements)
  (every quality: Quality {
    has.holds.of(quality) >= (required.levels.of(quality) else had.holds.of(quality))
  })
    and every correction in had.corrections {
      has.corrections.has(correction) or required.waived.has(correction)
    }
}

spec fn is_welcome_in(correction: Correction, file: Entry) -> Bool {
  correction.part != :image
    or file.lineage.content.corrections.has(correction)
    or file.holding.requirements.accepts_foreign_retouching
}

// `later` is the same file as `earlier`, or is on record as replacing it, at however many removes.
pub spec fn follows(survey: Survey, later: Id, earlier: Id) -> Bool {
  decreases highest_id - earlier
  claim if result { later >= earlier }

  later == earlier or any next in survey.entries {
    next.holding.replaces == earlier and follows(survey, later, next.holding.id)
  }
}

// A file's heir is its replacement or, if that's replaced in its turn, that one's heir. One that
// the library has let go is no heir. `heir` is a position in the survey.
pub spec fn is_heir(survey: Survey, heir: Size, file: Entry) -> Bool {
  decreases (highest_id - file.holding.id, 0)
  claim if result {
    survey.entries.get(heir) is some(found)
      and found.holding.id > file.holding.id
      and follows(survey, found.holding.id, file.holding.id)
      and found.work == file.work
      and found.holding.condition != :not_kept
      and not has_good_heir(survey, found)
  }

  any at, newer in survey.entries {
    stands_in_for(newer, file)
      and if has_good_heir(survey, newer) {
        is_heir(survey, heir, newer)
      } else {
        heir == at and newer.holding.condition != :not_kept
      }
  }
}

// A file can have a replacement and no good heir, if less was asked of a later replacement.
pub spec fn has_good_heir(survey: Survey, file: Entry) -> Bool {
  decreases (highest_id - file.holding.id, 1)

  any at, heir in survey.entries {
    is_heir(survey, at, file) and is_enough_for(survey, heir, file)
  }
}

// The heir meets the file's own requirements, whatever was settled for in between.
pub spec fn is_enough_for(survey: Survey, heir: Entry, file: Entry) -> Bool {
  would_do_for(survey, heir.holding.id, heir.lineage.content, file)
}

// `has` is what the heir holds, or what a new copy of it would. Retouching that was done on a
// replacement along the way is no obstacle.
pub spec fn would_do_for(survey: Survey, heir: Id, has: Content, file: Entry) -> Bool {
  has_all_required(has, file) and every correction in has.corrections {
    is_welcome_in(correction, file)
      or (follows(survey, correction.file, file.holding.id)
        and follows(survey, heir, correction.file))
  }
}

// The file has an heir that's enough for it, and that's intact and can be read.
pub spec fn has_surviving_heir(survey: Survey, file: Entry) -> Bool {
  any at, heir in survey.entries {
    is_heir(survey, at, file) and is_enough_for(survey, heir, file) and survives(survey, heir)
  }
}

spec fn hands_on_to(survey: Survey, newer: Entry, heir: Id, file: Entry) -> Bool {
  stands_in_for(newer, file)
    and (newer.holding.condition != :not_kept or has_good_heir(survey, newer))
    and follows(survey, heir, newer.holding.id)
}
