// A file as its form has it, which may be half filled in.
import unicode
import ./consent { asks_as_much }
import ./content { Part }
import ./edition { Choice, Edition, Opened }
import ./edits { new_file_id, unplaced_descendants }
import ./holding { Capture, HandWork, Holding, Making, Origin, by_part }
import ./ids { Id }
import ./problem { Problem }
import ./quality { Level, Levels, Quality, by_quality }
import ./survey { Entry, Survey }

// A new file has no `opened_on`. A file with no `source` is an original, and has a format and
// levels of its own in place of a conversion.
pub data FileDraft {
  opened_on: Opened<Holding>? = none,
  name: Text = "",
  source: Choice? = none,
  conversion: Choice? = none,
  format: Choice? = none,
  levels: Levels = Levels { resolution: 5, color: 3, detail: 3, margins: 2, text: 0, contents: 0 },
  is_master: Bool = false,
  hand_work: HandWork = HandWork {},
  // What `hand_work` was before a copy was changed into an original, in case it's changed back.
  work_as_copy: HandWork = HandWork {},
  place: Choice? = none,
  // If the file's descendants are to get its place too, those that had none when that was asked.
  also_placed: List<Choice>? = none,
}

// An image has some color, detail and margins, so the form doesn't offer "none" for those.
pub fn lowest_offered(quality: Quality) -> Level {
  if quality.is_of_image and quality != :resolution { 1 } else { 0 }
}

fn as_offered(levels: Levels) -> Levels {
  by_quality(quality => max(levels.of(quality), lowest_offered(quality)))
}

pub fn FileDraft.of(edition: Edition, file: Holding) -> FileDraft {
  // No field is blank, and each shows the file's own level if that's offered.
  claim every quality: Quality {
    result.levels.of(quality) >= lowest_offered(quality)
      and if file.origin is :captured(capture)
          and capture.levels.of(quality) >= lowest_offered(quality) {
            result.levels.of(quality) == capture.levels.of(quality)
          }
  }

  draft = FileDraft {
    opened_on: Opened { choice: edition.choose(:file, file.id), record: file },
    name: file.name,
    is_master: file.is_master,
    hand_work: file.hand_work,
    place: file.place.map(id => edition.choose(:place, id)),
  }

  match file.origin {
    :captured(capture) => FileDraft {
      ..draft,
      format: edition.choose(:format, capture.format),
      levels: as_offered(capture.levels),
    }
    :made(making) => FileDraft {
      ..draft,
      source: edition.choose(:file, making.source),
      conversion: edition.choose(:conversion, making.conversion),
    }
  }
}

// Returns the form as it is once another source is chosen, or none.
pub fn FileDraft.made_from(self, edition: Edition, survey: Survey, source: Choice?) -> FileDraft {
  claim result.source == source and result.opened_on == @opened_on

  // A copy that's changed into an original is the same file, so it starts with what that holds.
  claim if source is none and @source is not none and @recorded_copy(survey) is some(file) {
    held = file.lineage.content
    result.format == edition.choose(:format, held.format)
      and (every quality: Quality {
        result.levels.of(quality) == max(held.holds.of(quality), lowest_offered(quality))
      })
      and every part: Part {
        (result.hand_work.on(part) is not none)
          == (@hand_work.on(part) is not none
            or any it in held.corrections { it.part == part and it.file != file.holding.id })
      }
  }

  moved = FileDraft { ..self, source }
  file = @recorded_copy(survey) else return moved
  if source is none and @source is not none {
    return FileDraft {
      ..moved,
      format: edition.choose(:format, file.lineage.content.format),
      levels: as_offered(file.lineage.content.holds),
      hand_work: with_inherited(survey, file, @hand_work),
      work_as_copy: @hand_work,
    }
  }

  if source is none or @source is not none { return moved }

  // A copy inherits that work again, so it's only the file's own if the officer has changed it.
  offered = with_inherited(survey, file, @work_as_copy)
  FileDraft {
    ..moved,
    hand_work: by_part(part => if @hand_work.on(part) == offered.on(part) {
      @work_as_copy.on(part)
    } else {
      @hand_work.on(part)
    }),
  }
}

// Adds the work that the file carries from earlier ones. A part has one note, so theirs come first.
fn with_inherited(survey: Survey, file: Entry, own: HandWork) -> HandWork {
  by_part(part => {
    inherited =
      file.lineage.content.corrections.filter(it => it.part == part and it.file != file.holding.id)
    if inherited.is_empty() { return own.on(part) }
    notes = inherited.map(it => survey.note_on(it)) + [own.on(part) else ""]
    notes.filter(it => not it.is_blank()).join("; ")
  })
}

// Returns the file that's being edited, if it's on record as a copy.
fn FileDraft.recorded_copy(self, survey: Survey) -> read Entry? {
  file = survey.entries[try survey.position_of(try @opened_on?.record.id)]
  if file.holding.origin is :made(_) { file } else { none }
}

// What the form doesn't show, such as the file's condition, stays as the archive has it.
pub fn FileDraft.file_in(self, edition: Edition) -> Holding {
  claim if succeeds { asks_as_much(edition.archive(), result) }

  // The file has just what was chosen, and all of that is still in the collection.
  claim if succeeds {
    not edition.has_lost(@place) and result.place == edition.find(@place)
  }

  claim if succeeds {
    match result.origin {
      :captured(capture) => @source is none and edition.find(@format) == capture.format
      :made(making) =>
        edition.find(@source) == making.source and edition.find(@conversion) == making.conversion
    }
  }

  // An original is recorded with just the levels in the form. Without an image, it has none of
  // those that an image would.
  claim if succeeds and result.origin is :captured(capture) {
    every quality: Quality {
      capture.levels.of(quality)
        == if quality.is_of_image and @levels.resolution == 0 { 0 } else { @levels.of(quality) }
    }
  }

  // It has hand work on just the parts that are ticked.
  claim if succeeds {
    every part: Part {
      (result.hand_work.on(part) is none) == (@hand_work.on(part) is none)
    }
  }

  // The form only writes over what the officer has seen.
  claim if succeeds and edition.archive().find(result.id) is some(now) {
    @opened_on is some(seen)
      and edition.find(seen.choice) == result.id
      and now == Holding {
        ..result,
        name: seen.record.name,
        origin: seen.record.origin,
        is_master: seen.record.is_master,
        hand_work: seen.record.hand_work,
        place: seen.record.place,
      }
  }

  name = unicode.trim(@name)
  if name.is_empty() { fail Problem.no_file_name }
  edited = @edited_in(edition)
  origin = @origin_in(edition)
  if edition.has_lost(@place) { fail Problem.place_gone }
  hand_work = by_part(part => @hand_work.on(part).map(note => Text(unicode.trim(note))))
  before = edited
    else Holding { id: new_file_id(edition.archive()) else fail Problem.no_id, name, origin }
  Holding { ..before, name, origin, is_master: @is_master, hand_work, place: edition.find(@place) }
}

// Returns the record that's being edited as it is now, or none for a new file.
fn FileDraft.edited_in(self, edition: Edition) -> Holding? {
  seen = try @opened_on
  id = edition.find(seen.choice) else fail Problem.gone
  now = copy edition.archive().find(id) else panic("an edition has the file that it finds")
  if shown_of(now) != shown_of(seen.record) { fail Problem.changed }
  if @also_placed is some(asked) and asked != to_be_placed(edition, id) { fail Problem.changed }
  now
}

// Returns the descendants that would be given this file's place.
pub fn to_be_placed(edition: Edition, file: Id) -> List<Choice> {
  unplaced_descendants(edition.archive(), file).map(id => edition.choose(:file, id))
}

fn shown_of(file: Holding) -> (Text, Origin, Bool, HandWork, Id?) {
  (file.name, file.origin, file.is_master, file.hand_work, file.place)
}

pub fn FileDraft.problem_in(self, edition: Edition) -> Problem? {
  _ = @file_in(edition) catch problem { return problem }
  none
}

fn FileDraft.origin_in(self, edition: Edition) -> Origin {
  if @source is not none {
    source = edition.find(@source) else fail Problem.source_gone
    if @conversion is none { fail Problem.no_conversion }
    conversion = edition.find(@conversion) else fail Problem.conversion_gone
    return :made(Making { source, conversion })
  }

  if @format is none { fail Problem.no_format }
  has_image = @levels.resolution > 0
  levels: Levels = by_quality(quality => if quality.is_of_image and not has_image {
    0
  } else {
    @levels.of(quality)
  })

  :captured(Capture { format: edition.find(@format) else fail Problem.format_gone, levels })
}
