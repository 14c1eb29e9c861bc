// The names that the page gives to levels, formats, conversions and places.
import ./rules/content { Correction, Part }
import ./rules/edition { Sort }
import ./rules/holding { Holding }
import ./rules/ids { Id }
import ./rules/quality { Level, Quality }
import ./rules/survey { Entry, Survey }
import ./rules/workshop { Workshop }

// These read well in the middle of a sentence.
pub table level_name(quality: Quality, level: Level) -> Str {
  :resolution | 0 => "no image"
  :resolution | 1 => "72 ppi"
  :resolution | 2 => "150 ppi"
  :resolution | 3 => "300 ppi"
  :resolution | 4 => "400 ppi"
  :resolution | _ => "600 ppi"
  :color      | 0 => "no color"
  :color      | 1 => "black and white"
  :color      | 2 => "grayscale"
  :color      | 3 => "24-bit color"
  :color      | _ => "48-bit color"
  :detail     | 0 => "no detail"
  :detail     | 1 => "heavy compression"
  :detail     | 2 => "light compression"
  :detail     | _ => "lossless detail"
  :margins    | 0 => "no margins"
  :margins    | 1 => "the printed area"
  :margins    | 2 => "the whole page"
  :margins    | _ => "full margins"
  :text       | 0 => "no text"
  :text       | 1 => "machine-read text"
  :text       | _ => "publisher’s text"
  :contents   | 0 => "no contents list"
  :contents   | 1 => "detected contents"
  :contents   | _ => "publisher’s contents"
}

// These fit under a gauge, whose column says what the quality is.
pub table short_level_name(quality: Quality, level: Level) -> Str {
  _                  | 0 => "None"
  :resolution        | _ => level_name(quality, level)
  :color             | 1 => "B&W"
  :color             | 2 => "Gray"
  :color             | 3 => "24-bit"
  :color             | _ => "48-bit"
  :detail            | 1 => "Coarse"
  :detail            | 2 => "Lossy"
  :detail            | _ => "Lossless"
  :margins           | 1 => "Cropped"
  :margins           | 2 => "Page"
  :margins           | _ => "Full"
  :text or :contents | 1 => "Machine"
  :text or :contents | _ => "Original"
}

pub table short_label(quality: Quality) -> Str {
  :detail   => "Detail"
  :text     => "Text"
  :contents => "Contents"
  else      => quality.label
}

pub table part_name(part: Part) -> Str {
  :contents => "contents list"
  else      => part.name
}

pub fn format_name(workshop: Workshop, id: Id) -> Str { workshop.formats[id].name }

pub fn conversion_name(workshop: Workshop, id: Id) -> Str { workshop.conversions[id].name }

pub const no_place = "Place not recorded"

pub fn place_name(workshop: Workshop, place: Id?) -> Str {
  workshop.places[place else return no_place].name
}

pub fn removed_name(sort: Sort) -> Text { "A {sort.name} that has been removed" }

fn record_of(survey: Survey, id: Id) -> read Holding {
  survey.entries[survey.position_of(id) else panic("a file's line is in its survey")].holding
}

pub fn file_name(survey: Survey, id: Id) -> Str { record_of(survey, id).name }

// Names the file that a correction was made in, and the part too if that file has others.
pub fn where_made(survey: Survey, correction: Correction) -> Text {
  file = record_of(survey, correction.file)
  if file.hand_work.parts().size == 1 { return file.name }
  "the {part_name(correction.part)} of {file.name}"
}

pub fn how_made(workshop: Workshop, file: Entry) -> Str {
  match file.holding.origin {
    :captured(_) => "Original"
    :made(making) => conversion_name(workshop, making.conversion)
  }
}

pub fn capitalized(text: Str) -> Text {
  first = text.first_bytes(1)
  first.upper_ascii() + text[first.size..]
}

// Names a file so that it can't be taken for another work's.
pub fn full_name(survey: Survey, file: Entry) -> Text {
  if file.ancestors.is_empty() { return file.holding.name }
  "{file.holding.name} ({file_name(survey, file.work)})"
}
