// The formats, conversions and storage places that the library has, and what can be used today.
import json { Json }
import ./content { Content }
import ./conversion { Conversion }
import ./ids { Id }

// Nothing new is written in an obsolete format, but its files can still be converted.
pub table Standing | label: Str {
  current          | "Current"
  obsolete         | "Obsolete"
  unreadable       | "Unreadable"
}

pub Standing is Json

// `successor` is where its files should go once it's no longer current.
pub data Format { name: Text, standing: Standing = :current, successor: Id? = none }
pub Format is Json

// Somewhere that files are kept, and where they could all be lost at once.
pub data Place is Json { name: Text }

pub data Workshop {
  formats: Map<Id, Format> = Map(),
  conversions: Map<Id, Conversion> = Map(),
  places: Map<Id, Place> = Map(),
}

pub Workshop is Json

pub fn Workshop.standing(self, format: Id) -> Standing {
  claim result == if @formats.has(format) { @formats[format].standing } else { :unreadable }

  @formats.get(format)?.standing else :unreadable
}

// Returns what running a conversion today would make, or none if it can't be run on this file.
pub fn Workshop.convert(self, input: Content, id: Id) -> Content? {
  claim if result is some(output) {
    @conversions.get(id) is some(used)
      and used.is_available
      and used.can_read(input.format)
      and input.holds.resolution >= used.least_resolution
      and output == input.after(used)
      and @standing(input.format) != :unreadable
      and @standing(output.format) == :current
  }

  // Nothing else turns a conversion away, apart from having nothing to work from.
  claim (result is not none)
    == (@conversions.get(id) is some(used)
      and used.is_available
      and (used.reads.is_empty() or used.reads.has(input.format))
      and input.holds.resolution >= used.least_resolution
      and (used.effects.text != :add or input.holds.resolution > 0)
      and (used.effects.contents != :add or input.holds.resolution > 0 or input.holds.text > 0)
      and @standing(input.format) is :current | :obsolete
      and @standing(used.writes else input.format) == :current)

  conversion = try @conversions.get(id)
  if not conversion.is_available or not conversion.can_read(input.format) { return none }
  if input.holds.resolution < conversion.least_resolution { return none }

  // A machine reads text from an image, and finds a contents list in an image or in text.
  if conversion.effect_on(:text) == :add and input.holds.resolution == 0 { return none }
  has_pages = input.holds.resolution > 0 or input.holds.text > 0
  if conversion.effect_on(:contents) == :add and not has_pages { return none }
  if @standing(input.format) == :unreadable { return none }
  if @standing(conversion.writes else input.format) != :current { return none }
  input.after(conversion)
}

// Returns the format that a new copy of a file in this one should have, or none if any current
// format will do.
pub fn Workshop.format_for_remake(self, format: Id) -> Id? {
  claim if @standing(format) == :current {
    result == format
  } else if @formats.get(format)?.successor is some(next) and @standing(next) == :current {
    result == next
  } else {
    result is none
  }

  if @standing(format) == :current { return format }
  successor = try @formats.get(format)?.successor
  if @standing(successor) == :current { successor } else { none }
}

pub fn Workshop.format_after(self, start: Id, steps: [Id]) -> Id {
  steps.filter_map(step => @conversions[step].writes).last() else start
}
