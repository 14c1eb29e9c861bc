// What must never happen to a library that trusts this page. These are worded from the officer's
// side, and spell out requirements for themselves, but some use the rules' own terms, such as `run`
// and `needs_of`. heir_harms.stet, place_harms.stet and removal_harms.stet have more.
import ./archive { Archive }
import ./assessment { Assessment }
import ./consent { gives_up_nothing, has_no_idle_waiver }
import ./content { Content, Correction, Part }
import ./conversion { Conversion, Effect }
import ./descent { a_kept_line_bears_the_same, bears, the_survey_finds_what_is_borne }
import ./edits { with_file }
import ./holding { Holding }
import ./ids { Id }
import ./needs { needs_of }
import ./quality { Level, Quality, by_quality }
import ./route { Route, works }
import ./search { run }
import ./survey { Survey, is_survey_of }
import ./workshop { Workshop }

// An officer who reads "replaceable" may let a file go. So there has to be an intact file of the
// same work that already has the hand corrections and the image that this one needs. It's
// another file, unless this one only has to be moved out of its format.
pub proof fn nothing_unique_is_called_replaceable(assessment: Assessment, at: Size) {
  require at < assessment.verdicts.size

  spec file = assessment.survey.entries[at]
  spec required = file.holding.requirements
  spec is_current = assessment.survey.workshop.standing(file.lineage.content.format) == :current
  claim if assessment.verdicts[at] is :replaceable(route) {
    assessment.survey.entries.get(route.source) is some(source)
      and source.holding.condition == :intact
      and source.work == file.work
      and (source.holding.id != file.holding.id or not is_current)
      and (every correction in file.lineage.content.corrections {
        source.lineage.content.corrections.has(correction) or required.waived.has(correction)
      })
      and every quality: Quality {
        not quality.is_of_image
          or source.lineage.content.holds.of(quality)
            >= (required.levels.of(quality) else file.lineage.content.holds.of(quality))
      }
  }

  if assessment.verdicts[at] is :replaceable(route) {
    source = assessment.survey.entries[route.source]
    nothing_is_invented(assessment.survey.workshop, source.lineage.content, route.steps)
  }
}

// An officer who reads "irreplaceable" may give a damaged file up, or pay to scan it again. That
// mustn't be said while an intact twin could simply be copied.
pub proof fn a_file_with_a_twin_is_replaceable(
  assessment: Assessment,
  at: Size,
  twin_at: Size,
  copier: Id,
) {
  require at < assessment.verdicts.size and twin_at < assessment.verdicts.size

  spec survey = assessment.survey
  spec file = survey.entries[at]
  spec twin = survey.entries[twin_at]
  spec content = file.lineage.content

  require twin.holding.id != file.holding.id and twin.holding.condition == :intact
  require twin.work == file.work and twin.lineage.content == content
  require survey.workshop.formats.get(content.format)?.standing == :current
  require every quality: Quality { file.holding.requirements.levels.of(quality) is none }
  require survey.workshop.conversions.get(copier) is some(used)
    and used == Conversion { name: used.name, effects: by_quality(_ => Effect.keep) }

  claim assessment.verdicts[at] is :replaceable(_)

  if survey.workshop.convert(content, copier) is some(made) {
    prove works(survey, file, Route { source: twin_at, steps: [copier], content: made })
  }
}

// Following the plan mustn't put a file into a format that's on its way out, or change a format
// that was fine.
pub proof fn a_new_copy_has_a_lasting_format(assessment: Assessment, at: Size) {
  require at < assessment.verdicts.size

  spec formats = assessment.survey.workshop.formats
  spec own = assessment.survey.entries[at].lineage.content.format
  claim if assessment.verdicts[at] is :replaceable(route) {
    formats.get(route.content.format)?.standing == :current
      and if formats.get(own)?.standing == :current {
        route.content.format == own
      } else if formats.get(own)?.successor is some(next)
          and formats.get(next)?.standing == :current {
            route.content.format == next
          }
  }
}

// Nobody chose to give up work that a file didn't yet carry, so no edit may leave it unrequired.
pub proof fn new_hand_work_is_required(
  before: Archive,
  was: Survey,
  after: Archive,
  now: Survey,
  at: Size,
  correction: Correction,
) {
  require has_no_idle_waiver(before) and gives_up_nothing(before, after)
  require is_survey_of(before, was) and is_survey_of(after, now) and at < now.entries.size

  spec file = now.entries[at]

  require file.lineage.content.corrections.has(correction)
  require every earlier in was.entries {
    earlier.holding.id != file.holding.id or not earlier.lineage.content.corrections.has(correction)
  }

  claim needs_of(now, file).corrections.has(correction)

  if before.position_of(file.holding.id) is some(earlier) {
    the_survey_finds_what_is_borne(before, was, earlier)
  }
}

// Recording one kind of hand work, or taking it off, says nothing of any other correction. Each
// file that carried that still does, and it's waived just where it was.
pub proof fn one_kind_of_work_leaves_the_rest(
  before: Archive,
  after: Archive,
  file: Holding,
  edited: Holding,
  part: Part,
  at: Size,
  other: Correction,
) {
  require before.holdings.has(file) and edited == Holding { ..file, hand_work: edited.hand_work }
  require every it: Part {
    it == part or edited.hand_work.on(it) == file.hand_work.on(it)
  }

  require with_file(before, edited) returns _ and identical(with_file(before, edited), some(after))
  require at < before.holdings.size and bears(before, at, other)
  require other != Correction { file: file.id, part }
  claim after.position_of(before.holdings[at].id) is some(now)
    and bears(after, now, other)
    and after.holdings[now].requirements.waived.has(other)
      == before.holdings[at].requirements.waived.has(other)

  if after.position_of(before.holdings[at].id) is some(now) {
    a_kept_line_bears_the_same(before, after, at, now, other)
  }
}

// Retouching paints over what a scan recorded. So a file is only called replaceable, or replaced,
// by a copy with no retouching but the file's own, unless the officer accepted that for this file.
// A replacement may have been retouched itself, as when a conservator does the work again.
pub proof fn no_retouching_comes_in_unasked(assessment: Assessment, at: Size) {
  require at < assessment.verdicts.size

  spec survey = assessment.survey
  spec file = survey.entries[at]
  spec is_accepted = file.holding.requirements.accepts_foreign_retouching
  claim if assessment.verdicts[at] is :replaceable(route) and not is_accepted {
    survey.entries.get(route.source) is some(source)
      and run(survey.workshop, source.lineage.content, route.steps) is some(made)
      and every correction in made.corrections {
        correction.part != :image or file.lineage.content.corrections.has(correction)
      }
  }

  claim if assessment.status(at) is :replaced | :still_needed and not is_accepted {
    any newer in survey.entries {
      newer.holding.replaces == file.holding.id
        and every correction in newer.lineage.content.corrections {
          correction.part != :image
            or correction.file == newer.holding.id
            or file.lineage.content.corrections.has(correction)
        }
    }
  }
}

// No sequence of conversions improves an image or repeats a person's work.
pub proof fn nothing_is_invented(workshop: Workshop, start: Content, steps: [Id]) {
  claim if run(workshop, start, steps) is some(made) {
    (every correction in made.corrections { start.corrections.has(correction) })
      and every quality: Quality {
        not quality.is_of_image or made.holds.of(quality) <= start.holds.of(quality)
      }
  }

  if not steps.is_empty() {
    nothing_is_invented(workshop, start, steps[..steps.size - 1])
  }
}

// A machine needs something to read. From a file with no image and no text, no sequence of
// conversions makes any more of anything than the file has.
pub proof fn nothing_comes_from_nothing(workshop: Workshop, start: Content, steps: [Id]) {
  require start.holds.resolution == 0 and start.holds.text == 0
  claim if run(workshop, start, steps) is some(made) {
    every quality: Quality { made.holds.of(quality) <= start.holds.of(quality) }
  }

  if not steps.is_empty() {
    nothing_comes_from_nothing(workshop, start, steps[..steps.size - 1])
  }
}

// An officer may let a scan go for a copy that's said to hold as much. So no file holds more than
// its conversion "only saves as", whatever it was made from, and an image is saved as just that.
pub proof fn no_copy_holds_more_than_it_is_saved_as(archive: Archive, survey: Survey, at: Size) {
  require is_survey_of(archive, survey) and at < survey.entries.size

  spec file = survey.entries[at]
  claim every quality: Quality {
    if file.holding.origin is :made(making)
        and only_saves_as(archive.workshop, making.conversion, quality) is some(level) {
      file.lineage.content.holds.of(quality) <= level
        and if quality.is_of_image and file.lineage.looks.resolution > 0 {
          file.lineage.looks.of(quality) == level
        }
    }
  }
}

// Nor does a route promise more of an image than any of its steps lets through.
pub proof fn no_route_gives_more_than_a_step_saves(
  workshop: Workshop,
  start: Content,
  steps: [Id],
) {
  claim every quality: Quality {
    every step in steps {
      if quality.is_of_image
          and run(workshop, start, steps) is some(made)
          and only_saves_as(workshop, step, quality) is some(level) {
        made.holds.of(quality) <= level
      }
    }
  }

  if not steps.is_empty() {
    no_route_gives_more_than_a_step_saves(workshop, start, steps[..steps.size - 1])
  }
}

spec fn only_saves_as(workshop: Workshop, conversion: Id, quality: Quality) -> Level? {
  used = try workshop.conversions.get(conversion)
  if quality != :resolution and used.effects.of(quality) is :pad(level) { level } else { none }
}
