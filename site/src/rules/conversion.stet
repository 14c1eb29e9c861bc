// A conversion, and what it does to each quality of the file that it's given.
import json { Json }
import ./ids { Id }
import ./quality { ByQuality, Level, Levels, Quality, by_quality, machine_made }

pub type Effect =
  | keep
  | reduce(Level)
  | discard
  // Works the quality out by machine, in place of any that the file had.
  | add
  // Writes the file as if it had this level. Upscaling leaves a higher resolution as it is, but any
  // other quality is only saved as this level, so more of it is lost.
  | pad(Level)

pub Effect is Json

// One that `reads` no format in particular reads any, and one that `writes` none leaves the format
// as it was. It isn't worth running on a file whose resolution is under `least_resolution`.
pub data Conversion {
  name: Text,
  reads: List<Id> = [],
  writes: Id? = none,
  effects: ByQuality<Effect>,
  least_resolution: Level = 0,
  is_available: Bool = true,
}

pub Conversion is Json

pub fn Conversion.can_read(self, format: Id) -> Bool {
  claim result == (@reads.size == 0 or any listed in @reads { listed == format })

  @reads.is_empty() or @reads.has(format)
}

// Says whether this keeps every quality of a file in this format, and leaves the format as it was.
pub fn Conversion.is_plain_copy(self, format: Id) -> Bool {
  claim result
    == ((@writes is none or @writes == format)
      and every quality: Quality { @effects.of(quality) == :keep })

  (@writes else format) == format and Quality.all.all(quality => @effects.of(quality) == :keep)
}

// A file with no resolution has no image, and so has no color, detail or margins either.
pub fn Conversion.effect_on(self, quality: Quality) -> Effect {
  claim result == match quality {
    :color | :detail | :margins if @effects.resolution == :discard => :discard
    else => @effects.of(quality)
  }

  if quality.is_of_image and @effects.resolution == :discard { return :discard }
  @effects.of(quality)
}

// Returns what a file truly holds after this conversion.
pub fn Conversion.holds_after(self, before: Levels) -> Levels {
  claim every quality: Quality {
    result.of(quality) == match @effect_on(quality) {
      :discard => 0
      :reduce(limit) if limit < before.of(quality) => limit
      :pad(limit) if quality != :resolution and limit < before.of(quality) => limit
      :add if quality is :text | :contents => 1
      else => before.of(quality)
    }
  }

  claim every quality: Quality {
    result.of(quality) <= before.of(quality)
      or (not quality.is_of_image
        and @effect_on(quality) == :add
        and result.of(quality) == machine_made)
  }

  by_quality(quality => true_level(@effect_on(quality), quality, before.of(quality)))
}

// Returns what the file's own properties say after this conversion.
pub fn Conversion.looks_after(self, before: Levels) -> Levels {
  // Only padding makes that differ from what a file holds, and it needs an image or text to pad.
  claim every quality: Quality {
    result.of(quality) == match @effect_on(quality) {
      :pad(level) if quality == :resolution and 0 < before.resolution < level => level
      :pad(level) if quality is :color | :detail | :margins and before.resolution > 0 => level
      :pad(level) if quality is :text | :contents and before.of(quality) > 0 => level
      else => @holds_after(before).of(quality)
    }
  }

  by_quality(quality => apparent_level(@effect_on(quality), quality, before))
}

fn true_level(effect: Effect, quality: Quality, before: Level) -> Level {
  match effect {
    :keep => before
    :pad(_) if quality == :resolution => before
    :reduce(limit) | :pad(limit) => min(before, limit)
    :discard => 0
    :add => if quality.is_of_image { before } else { machine_made }
  }
}

fn apparent_level(effect: Effect, quality: Quality, before: Levels) -> Level {
  unpadded = true_level(effect, quality, before.of(quality))
  can_pad = if quality.is_of_image { before.resolution > 0 } else { before.of(quality) > 0 }
  if effect is :pad(level) and can_pad { max(unpadded, level) } else { unpadded }
}
