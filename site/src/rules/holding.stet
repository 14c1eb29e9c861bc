// One file in the library, as the preservation officer records it.
import json { Json }
import ./content { Correction, Part }
import ./conversion { Id }
import ./quality { ByQuality, Level, Levels, by_quality }

pub data Capture is Json { format: Id, levels: Levels }
pub data Making is Json { source: Id, conversion: Id }

pub type Origin = captured(Capture) | made(Making)
pub Origin is Json

// A file that wasn't kept stays in the outline, since its losses are still in its copies.
pub table Condition | label: Str {
  intact            | "Intact"
  damaged           | "Damaged"
  not_kept          | "Not kept"
}

pub Condition is Json

pub data HandWork is Json { part: Part, note: Text }

// What a new copy of the file has to have. Where there's no level, it's all that the file holds.
// It needs each of the file's hand corrections that isn't `waived`. Retouching of the image is
// foreign to a file that doesn't itself carry it.
pub data Requirements {
  levels: ByQuality<Level?> = by_quality(_ => none),
  waived: List<Correction> = [],
  accepts_foreign_retouching: Bool = false,
}

// opening.stet turns this old flag into a waiver.
pub Requirements is Json { removed = ["needs_corrections"] }

pub data Holding is Json {
  key id: Id,
  name: Text,
  origin: Origin,
  is_master: Bool = false,
  condition: Condition = :intact,
  hand_work: HandWork? = none,
  requirements: Requirements = Requirements {},
  replaces: Id? = none,
}

pub fn Holding.source(self) -> Id? {
  if @origin is :made(making) { making.source } else { none }
}
