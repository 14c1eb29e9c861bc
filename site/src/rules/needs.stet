// What a new copy of a file has to have, and which files it may be made from.
import ./content { Content, Correction }
import ./conversion { Id, highest_id }
import ./quality { Levels, Quality, by_quality, reaches }
import ./survey { Entry, Survey }

// With no `format`, any current one will do. The copy must have all of `corrections`, and no
// retouching that isn't in `permitted`. With no such list, it may have any.
pub data Needs {
  format: Id?,
  levels: Levels,
  corrections: List<Correction>,
  permitted: List<Correction>?,
}

pub fn needs_of(survey: Survey, file: Entry) -> Needs {
  claim result.format == survey.workshop.format_for_remake(file.lineage.content.format)
  claim every quality: Quality {
    result.levels.of(quality)
      == (file.holding.requirements.levels.of(quality) else file.lineage.content.holds.of(quality))
  }

  claim every correction: Correction {
    result.corrections.has(correction)
      == (file.lineage.content.corrections.has(correction)
        and not file.holding.requirements.waived.has(correction))
  }

  claim (result.permitted is none) == file.holding.requirements.accepts_foreign_retouching
  claim if result.permitted is some(permitted) { permitted == file.lineage.content.corrections }

  (content, required) = (file.lineage.content, file.holding.requirements)
  Needs {
    format: survey.workshop.format_for_remake(content.format),
    levels: by_quality(quality => required.levels.of(quality) else content.holds.of(quality)),
    corrections: content.corrections.filter(correction => not required.waived.has(correction)),
    permitted: if required.accepts_foreign_retouching { none } else { content.corrections },
  }
}

pub fn Needs.accepts_format(self, format: Id) -> Bool { @format is none or @format == format }

pub fn Needs.refused_retouching(self, content: Content) -> List<Correction> {
  content.retouching_beyond(@permitted else return [])
}

pub fn Needs.are_met_by(self, content: Content) -> Bool {
  claim result
    == ((@format is none or @format == content.format)
      and (every quality: Quality { content.holds.of(quality) >= @levels.of(quality) })
      and (every correction in @corrections { content.corrections.has(correction) })
      and every correction in content.corrections {
        if correction.part == :image and @permitted is some(permitted) { permitted.has(correction) }
      })

  @accepts_format(content.format)
    and reaches(content.holds, @levels)
    and @corrections.all(correction => content.corrections.has(correction))
    and @refused_retouching(content).is_empty()
}

// The newer file is recorded as this one's replacement, is of the same work, holds the levels and
// the corrections that this one requires, and inherits no retouching that's refused.
pub spec fn stands_in_for(newer: Entry, file: Entry) -> Bool {
  (had, has) = (file.lineage.content, newer.lineage.content)
  required = file.holding.requirements
  newer.holding.replaces == file.holding.id
    and newer.work == file.work
    and (every quality: Quality {
      has.holds.of(quality) >= (required.levels.of(quality) else had.holds.of(quality))
    })
    and (every correction in had.corrections {
      has.corrections.has(correction) or required.waived.has(correction)
    })
    and every correction in has.corrections {
      correction.part != :image
        or correction.file == newer.holding.id
        or had.corrections.has(correction)
        or required.accepts_foreign_retouching
    }
}

// `later` is the same file as `earlier`, or is on record as replacing it, at however many removes.
pub spec fn follows(survey: Survey, later: Id, earlier: Id) -> Bool {
  decreases highest_id - earlier

  later == earlier or any next in survey.entries {
    next.holding.replaces == earlier and follows(survey, later, next.holding.id)
  }
}

// A replacement that the library has let go is no use, unless it was replaced in its turn.
pub spec fn has_replacement(survey: Survey, file: Entry) -> Bool {
  decreases highest_id - file.holding.id

  any newer in survey.entries {
    stands_in_for(newer, file)
      and (newer.holding.condition != :not_kept or has_replacement(survey, newer))
  }
}

pub fn replacement_of(survey: Survey, file: Entry) -> read Entry? {
  decreases highest_id - file.holding.id
  claim (result is not none) == has_replacement(survey, file)
  claim if result is some(newer) {
    survey.entries.has(newer)
      and stands_in_for(newer, file)
      and (newer.holding.condition != :not_kept or has_replacement(survey, newer))
  }

  for other in survey.entries {
    if not is_good_replacement(survey, other, file) { continue }
    if other.holding.condition != :not_kept or replacement_of(survey, other) is not none {
      return other
    }
  }

  none
}

// A later edit can show that a replacement isn't good enough after all, and then it doesn't count.
fn is_good_replacement(survey: Survey, newer: Entry, file: Entry) -> Bool {
  claim result == stands_in_for(newer, file)

  newer.holding.replaces == file.holding.id
    and newer.work == file.work
    and needs_of(survey, file).of_replacement(newer.holding.id).are_met_by(newer.lineage.content)
}

// A replacement's format is left out, since it gets its own place in the plan if that becomes
// obsolete. It may be retouched itself, so only the retouching that it inherits counts against it.
fn Needs.of_replacement(self, replacement: Id) -> Needs {
  its_own = Correction { file: replacement, part: :image }
  Needs { ..self, format: none, permitted: @permitted.map(known => known + [its_own]) }
}

pub fn is_replaced(survey: Survey, file: Entry) -> Bool {
  claim result == has_replacement(survey, file)

  replacement_of(survey, file) is not none
}

// Says whether the plan has to deal with this file.
pub fn must_be_remade(survey: Survey, file: Entry) -> Bool {
  claim if result {
    file.holding.condition != :not_kept and not is_replaced(survey, file)
  }

  claim if file.holding.condition == :damaged { result or is_replaced(survey, file) }
  claim if file.holding.condition == :intact and not is_replaced(survey, file) {
    result == (survey.workshop.standing(file.lineage.content.format) != :current)
  }

  is_at_risk = match file.holding.condition {
    :intact => is_stranded(survey, file)
    :damaged => true
    :not_kept => false
  }

  is_at_risk and not is_replaced(survey, file)
}

fn is_stranded(survey: Survey, file: Entry) -> Bool {
  survey.workshop.standing(file.lineage.content.format) != :current
}

fn survives(survey: Survey, file: Entry) -> Bool {
  file.holding.condition == :intact
    and survey.workshop.standing(file.lineage.content.format) != :unreadable
}

// A file is its own source only when it has to be moved out of an obsolete format.
pub fn may_be_source(survey: Survey, source: Entry, target: Entry) -> Bool {
  claim if result {
    source.work == target.work and source.holding.condition == :intact
  }

  // Any other intact file of the work will do, so long as it can be read.
  spec standing = survey.workshop.standing(source.lineage.content.format)
  claim if source.holding.id != target.holding.id {
    result
      == (source.work == target.work
        and source.holding.condition == :intact
        and standing is :current | :obsolete)
  }

  claim if source == target {
    result
      == (target.holding.condition == :intact
        and standing == :obsolete
        and not is_replaced(survey, target))
  }

  source.work == target.work
    and survives(survey, source)
    and (source.holding.id != target.holding.id
      or (is_stranded(survey, target) and not is_replaced(survey, target)))
}
