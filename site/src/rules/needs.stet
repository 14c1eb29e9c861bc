// When a file needs a new copy, what that has to have, and which files it may be made from.
import ./content { Content, Correction }
import ./heirs { has_good_heir, is_replaced }
import ./ids { Id }
import ./quality { Levels, Quality, by_quality, reaches }
import ./survey { Entry, Survey }

// With no `format`, any current one will do. The copy must have all of `corrections`, and no
// retouching that isn't in `permitted`. With no such list, it may have any.
pub data Needs {
  format: Id?,
  levels: Levels,
  corrections: List<Correction>,
  permitted: List<Correction>?,
}

pub fn needs_of(survey: Survey, file: Entry) -> Needs {
  claim result.format == survey.workshop.format_for_remake(file.lineage.content.format)
  claim every quality: Quality {
    result.levels.of(quality)
      == (file.holding.requirements.levels.of(quality) else file.lineage.content.holds.of(quality))
  }

  claim every correction: Correction {
    result.corrections.has(correction)
      == (file.lineage.content.corrections.has(correction)
        and not file.holding.requirements.waived.has(correction))
  }

  claim (result.permitted is none) == file.holding.requirements.accepts_foreign_retouching
  claim if result.permitted is some(permitted) { permitted == file.lineage.content.corrections }

  (content, required) = (file.lineage.content, file.holding.requirements)
  Needs {
    format: survey.workshop.format_for_remake(content.format),
    levels: by_quality(quality => required.levels.of(quality) else content.holds.of(quality)),
    corrections: content.corrections.filter(correction => not required.waived.has(correction)),
    permitted: if required.accepts_foreign_retouching { none } else { content.corrections },
  }
}

pub fn Needs.accepts_format(self, format: Id) -> Bool { @format is none or @format == format }

pub fn Needs.refused_retouching(self, content: Content) -> List<Correction> {
  content.retouching_beyond(@permitted else return [])
}

pub fn Needs.are_met_by(self, content: Content) -> Bool {
  claim result
    == ((@format is none or @format == content.format)
      and (every quality: Quality { content.holds.of(quality) >= @levels.of(quality) })
      and (every correction in @corrections { content.corrections.has(correction) })
      and every correction in content.corrections {
        if correction.part == :image and @permitted is some(permitted) { permitted.has(correction) }
      })

  @accepts_format(content.format)
    and reaches(content.holds, @levels)
    and @corrections.all(correction => content.corrections.has(correction))
    and @refused_retouching(content).is_empty()
}

// Says whether the plan has to deal with this file.
pub fn must_be_remade(survey: Survey, file: Entry) -> Bool {
  claim if result {
    file.holding.condition != :not_kept and not is_replaced(survey, file)
  }

  claim if file.holding.condition == :damaged { result or is_replaced(survey, file) }
  claim if file.holding.condition == :intact and not is_replaced(survey, file) {
    result == (survey.workshop.standing(file.lineage.content.format) != :current)
  }

  is_at_risk = match file.holding.condition {
    :intact => is_stranded(survey, file)
    :damaged => true
    :not_kept => false
  }

  is_at_risk and not is_replaced(survey, file)
}

fn is_stranded(survey: Survey, file: Entry) -> Bool {
  survey.workshop.standing(file.lineage.content.format) != :current
}

pub fn survives(survey: Survey, file: Entry) -> Bool {
  file.holding.condition == :intact
    and survey.workshop.standing(file.lineage.content.format) != :unreadable
}

// A file is its own source only when it has to be moved out of an obsolete format.
pub spec fn is_usable(survey: Survey, source: Entry, file: Entry) -> Bool {
  is_current = survey.workshop.standing(file.lineage.content.format) == :current
  source.work == file.work
    and survives(survey, source)
    and (source.holding.id != file.holding.id or not (is_current or has_good_heir(survey, file)))
}

pub fn may_be_source(survey: Survey, source: Entry, target: Entry) -> Bool {
  claim result == is_usable(survey, source, target)
  claim if result {
    source.work == target.work and source.holding.condition == :intact
  }

  // Any other intact file of the work will do, so long as it can be read.
  spec standing = survey.workshop.standing(source.lineage.content.format)
  claim if source.holding.id != target.holding.id {
    result
      == (source.work == target.work
        and source.holding.condition == :intact
        and standing is :current | :obsolete)
  }

  claim if source == target {
    result
      == (target.holding.condition == :intact
        and standing == :obsolete
        and not is_replaced(survey, target))
  }

  source.work == target.work
    and survives(survey, source)
    and (source.holding.id != target.holding.id
      or (is_stranded(survey, target) and not is_replaced(survey, target)))
}
