// What a file truly holds, which is all that decides what can be made from it.
import json { Json }
import ./conversion { Conversion }
import ./ids { Id }
import ./quality { Levels, Quality, reaches }

pub type Part = image | text | contents
pub Part is Json

// Work that a person did on one part of one file. It's known by that file, so the same work done
// again elsewhere is another correction.
pub data Correction is Json { file: Id, part: Part }

pub data Content { format: Id, holds: Levels, corrections: List<Correction> = [] }

// Retouching still shows in a smaller image, but corrected words have to be kept as they are.
pub fn carries(conversion: Conversion, part: Part) -> Bool {
  claim if part == :image { result == (conversion.effects.resolution != :discard) }
  claim if part == :text { result == (conversion.effects.text == :keep) }
  claim if part == :contents { result == (conversion.effects.contents == :keep) }

  match part {
    :image => conversion.effect_on(:resolution) != :discard
    :text => conversion.effect_on(:text) == :keep
    :contents => conversion.effect_on(:contents) == :keep
  }
}

// Returns the retouching of the image that this content has, apart from any that's in `known`.
pub fn Content.retouching_beyond(self, known: [Correction]) -> List<Correction> {
  @corrections.filter(correction => correction.part == :image and not known.has(correction))
}

// Says whether this is the same as `other`, or differs only in having more of some quality.
pub fn Content.is_as_good_as(self, other: Content) -> Bool {
  claim result
    == (@format == other.format
      and @corrections == other.corrections
      and every quality: Quality { @holds.of(quality) >= other.holds.of(quality) })

  @format == other.format and reaches(@holds, other.holds) and @corrections == other.corrections
}

pub fn Content.after(self, conversion: Conversion) -> Content {
  claim result.format == (conversion.writes else @format)
  claim result.holds == conversion.holds_after(@holds)

  // No conversion makes a hand correction. It can only pass one on.
  claim every correction in result.corrections { @corrections.has(correction) }
  claim every correction in @corrections {
    result.corrections.has(correction) == carries(conversion, correction.part)
  }

  Content {
    format: conversion.writes else @format,
    holds: conversion.holds_after(@holds),
    corrections: @corrections.filter(correction => carries(conversion, correction.part)),
  }
}
