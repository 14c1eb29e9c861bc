// A file as its form has it, which may be half filled in.
import unicode
import ./archive { Archive, is_known_place }
import ./consent { asks_as_much }
import ./content { Part }
import ./conversion { Id }
import ./edits { new_file_id, unplaced_descendants }
import ./holding { Capture, HandWork, Holding, Making, Origin, by_part }
import ./quality { Level, Levels, Quality, by_quality }
import ./survey { Entry, Survey }

// `opened_on` is the record as it was when the form opened, which a new file hasn't got. A file
// with no `source` is an original, and has a format and levels of its own in place of a conversion.
pub data FileDraft {
  opened_on: Holding? = none,
  name: Text = "",
  source: Id? = none,
  conversion: Id? = none,
  format: Id? = none,
  levels: Levels = Levels { resolution: 5, color: 3, detail: 3, margins: 2, text: 0, contents: 0 },
  is_master: Bool = false,
  hand_work: HandWork = HandWork {},
  // What `hand_work` was before a copy was changed into an original, in case it's changed back.
  work_as_copy: HandWork = HandWork {},
  place: Id? = none,
  // If the file's descendants are to get its place too, those that had none when that was asked.
  also_placed: List<Id>? = none,
}

pub table Problem | message: Str {
  no_name         | "Give the file a name."
  no_format       | "Choose the original’s format."
  no_conversion   | "Choose the conversion that made it."
  gone            | "This file has been removed since you began to edit it."
  place_gone      | "That place has been removed since you chose it. Choose another."
  changed         | "Another tab has changed this since you began to edit it. Cancel, and edit it again."
  no_id           | "The highest id is in use, so no more of these can be added."
}

// An image has some color, detail and margins, so the form doesn't offer "none" for those.
pub fn lowest_offered(quality: Quality) -> Level {
  if quality.is_of_image and quality != :resolution { 1 } else { 0 }
}

fn as_offered(levels: Levels) -> Levels {
  by_quality(quality => max(levels.of(quality), lowest_offered(quality)))
}

pub fn FileDraft.of(file: Holding) -> FileDraft {
  // No field is blank, and each shows the file's own level if that's offered.
  claim every quality: Quality {
    result.levels.of(quality) >= lowest_offered(quality)
      and if file.origin is :captured(capture)
          and capture.levels.of(quality) >= lowest_offered(quality) {
            result.levels.of(quality) == capture.levels.of(quality)
          }
  }

  draft = FileDraft {
    opened_on: file,
    name: file.name,
    is_master: file.is_master,
    hand_work: file.hand_work,
    place: file.place,
  }

  match file.origin {
    :captured(capture) => FileDraft {
      ..draft,
      format: capture.format,
      levels: as_offered(capture.levels),
    }
    :made(making) => FileDraft { ..draft, source: making.source, conversion: making.conversion }
  }
}

// Returns the form as it is once another source is chosen, or none.
pub fn FileDraft.made_from(self, survey: Survey, source: Id?) -> FileDraft {
  claim result.source == source and result.opened_on == @opened_on

  // A copy that's changed into an original is the same file, so it starts with what that holds.
  claim if source is none and @source is not none and @recorded_copy(survey) is some(file) {
    held = file.lineage.content
    result.format == held.format
      and (every quality: Quality {
        result.levels.of(quality) == max(held.holds.of(quality), lowest_offered(quality))
      })
      and every part: Part {
        (result.hand_work.on(part) is not none)
          == (@hand_work.on(part) is not none
            or any it in held.corrections { it.part == part and it.file != file.holding.id })
      }
  }

  moved = FileDraft { ..self, source }
  file = @recorded_copy(survey) else return moved
  if source is none and @source is not none {
    return FileDraft {
      ..moved,
      format: file.lineage.content.format,
      levels: as_offered(file.lineage.content.holds),
      hand_work: with_inherited(survey, file, @hand_work),
      work_as_copy: @hand_work,
    }
  }

  if source is none or @source is not none { return moved }

  // A copy inherits that work again, so it's only the file's own if the officer has changed it.
  offered = with_inherited(survey, file, @work_as_copy)
  FileDraft {
    ..moved,
    hand_work: by_part(part => if @hand_work.on(part) == offered.on(part) {
      @work_as_copy.on(part)
    } else {
      @hand_work.on(part)
    }),
  }
}

// Adds the work that the file carries from earlier ones. A part has one note, so theirs come first.
fn with_inherited(survey: Survey, file: Entry, own: HandWork) -> HandWork {
  by_part(part => {
    inherited =
      file.lineage.content.corrections.filter(it => it.part == part and it.file != file.holding.id)
    if inherited.is_empty() { return own.on(part) }
    notes = inherited.map(it => survey.note_on(it)) + [own.on(part) else ""]
    notes.filter(it => not it.is_blank()).join("; ")
  })
}

// Returns the file that's being edited, if it's on record as a copy.
fn FileDraft.recorded_copy(self, survey: Survey) -> read Entry? {
  file = survey.entries[try survey.position_of(try @opened_on?.id)]
  if file.holding.origin is :made(_) { file } else { none }
}

// What the form doesn't show, such as the file's condition, stays as the archive has it.
pub fn FileDraft.file_in(self, archive: Archive) -> Holding {
  claim if succeeds { asks_as_much(archive, result) }
  claim if succeeds { result.place == @place }

  // An original is recorded with just the levels in the form. Without an image, it has none of
  // those that an image would.
  claim if succeeds and result.origin is :captured(capture) {
    every quality: Quality {
      capture.levels.of(quality)
        == if quality.is_of_image and @levels.resolution == 0 { 0 } else { @levels.of(quality) }
    }
  }

  // It has hand work on just the parts that are ticked.
  claim if succeeds {
    every part: Part {
      (result.hand_work.on(part) is none) == (@hand_work.on(part) is none)
    }
  }

  // The form only writes over what the officer has seen.
  claim if succeeds and archive.find(result.id) is some(now) {
    @opened_on is some(seen)
      and now == Holding {
        ..result,
        name: seen.name,
        origin: seen.origin,
        is_master: seen.is_master,
        hand_work: seen.hand_work,
        place: seen.place,
      }
  }

  name = unicode.trim(@name)
  if name.is_empty() { fail Problem.no_name }
  origin = @origin()
  if not is_known_place(archive.workshop, @place) { fail Problem.place_gone }
  hand_work = by_part(part => @hand_work.on(part).map(note => Text(unicode.trim(note))))
  before = if @opened_on is some(seen) {
    now = copy archive.find(seen.id) else fail Problem.gone
    if shown_of(now) != shown_of(seen) { fail Problem.changed }
    if @also_placed is some(asked) and asked != unplaced_descendants(archive, seen.id) {
      fail Problem.changed
    }

    now
  } else {
    Holding { id: new_file_id(archive) else fail Problem.no_id, name, origin }
  }

  Holding { ..before, name, origin, is_master: @is_master, hand_work, place: @place }
}

fn shown_of(file: Holding) -> (Text, Origin, Bool, HandWork, Id?) {
  (file.name, file.origin, file.is_master, file.hand_work, file.place)
}

pub fn FileDraft.problem_in(self, archive: Archive) -> Problem? {
  _ = @file_in(archive) catch problem { return problem }
  none
}

fn FileDraft.origin(self) -> Origin {
  if @source is some(source) {
    return :made(Making { source, conversion: @conversion else fail Problem.no_conversion })
  }

  has_image = @levels.resolution > 0
  levels: Levels = by_quality(quality => if quality.is_of_image and not has_image {
    0
  } else {
    @levels.of(quality)
  })

  :captured(Capture { format: @format else fail Problem.no_format, levels })
}
