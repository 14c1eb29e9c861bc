// One file in the library, as the preservation officer records it.
import json { Json }
import ./content { Correction, Part }
import ./ids { Id }
import ./quality { ByQuality, Level, Levels, by_quality }

pub data Capture is Json { format: Id, levels: Levels }
pub data Making is Json { source: Id, conversion: Id }

pub type Origin = captured(Capture) | made(Making)
pub Origin is Json

// A file that wasn't kept stays in the outline, since its losses are still in its copies.
pub table Condition | label: Str {
  intact            | "Intact"
  damaged           | "Damaged"
  not_kept          | "Not kept"
}

pub Condition is Json

// For each part that a person has worked on, a note of what was done. The note may be blank.
pub data HandWork is Json { image: Text? = none, text: Text? = none, contents: Text? = none }

pub fn HandWork.on(self, part: Part) -> Text? {
  match part {
    :image => @image
    :text => @text
    :contents => @contents
  }
}

pub fn by_part(note_on: fn(Part) -> Text?) -> HandWork {
  HandWork { image: note_on(:image), text: note_on(:text), contents: note_on(:contents) }
}

// With no note, it takes that part's work off the record.
pub fn HandWork.record(edit self, part: Part, note: Text?) {
  claim every other: Part {
    @on(other) == if other == part { note } else { old @on(other) }
  }

  match part {
    :image => @image = note
    :text => @text = note
    :contents => @contents = note
  }
}

pub fn HandWork.parts(self) -> List<Part> {
  claim every part: Part { result.has(part) == (@on(part) is not none) }

  Part.all.filter(part => @on(part) is not none)
}

// What a new copy of the file has to have. Where there's no level, it's all that the file holds.
// It needs each of the file's hand corrections that isn't `waived`. Retouching of the image is
// foreign to a file that doesn't itself carry it.
pub data Requirements {
  levels: ByQuality<Level?> = by_quality(_ => none),
  waived: List<Correction> = [],
  accepts_foreign_retouching: Bool = false,
}

// opening.stet turns this old flag into a waiver.
pub Requirements is Json { removed = ["needs_corrections"] }

pub data Holding {
  key id: Id,
  name: Text,
  origin: Origin,
  is_master: Bool = false,
  condition: Condition = :intact,
  hand_work: HandWork = HandWork {},
  requirements: Requirements = Requirements {},
  replaces: Id? = none,
  place: Id? = none,
}

pub Holding is Json {
  version = 2

  fn upgrade(take old: HoldingV1) -> Holding {
    Holding {
      id: old.id,
      name: old.name,
      origin: old.origin,
      is_master: old.is_master,
      condition: old.condition,
      hand_work: by_part(part => if old.hand_work?.part == part {
        old.hand_work?.note
      } else {
        none
      }),
      requirements: old.requirements,
      replaces: old.replaces,
    }
  }
}

// A file as it was saved when it could have only one kind of hand work.
data HoldingV1 {
  key id: Id,
  name: Text,
  origin: Origin,
  is_master: Bool = false,
  condition: Condition = :intact,
  hand_work: HandWorkV1? = none,
  requirements: Requirements = Requirements {},
  replaces: Id? = none,
}

pub HoldingV1 is Json

data HandWorkV1 is Json { part: Part, note: Text }

pub fn Holding.source(self) -> Id? {
  if @origin is :made(making) { making.source } else { none }
}

pub fn Holding.is_intact_in(self, place: Id?) -> Bool { @condition == :intact and @place == place }
