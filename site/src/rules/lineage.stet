// What a file has come to hold, and what its line has lost on the way.
import ./content { Content, Correction, carries }
import ./conversion { Conversion }
import ./holding { Capture, HandWork, Holding }
import ./ids { Id }
import ./quality { ByQuality, Level, Levels, Quality, by_quality, machine_made }

// `at` is the first file that was without it.
pub data Loss { quality: Quality, from: Level, to: Level, at: Id }
pub data DroppedCorrection { correction: Correction, at: Id }

// `looks` is what the file's own properties say, which may be more than it holds. For a quality
// that a machine worked out, `added_at` has the file where it last did.
pub data Lineage {
  content: Content,
  looks: Levels,
  losses: List<Loss> = [],
  dropped: List<DroppedCorrection> = [],
  added_at: ByQuality<Id?> = by_quality(_ => none),
}

pub fn of_original(holding: Holding, capture: Capture) -> Lineage {
  claim result.content.format == capture.format
  claim result.content.holds == capture.levels and result.looks == capture.levels
  claim result.losses.is_empty() and result.dropped.is_empty()
  claim every correction: Correction {
    result.content.corrections.has(correction) == is_hand_work_on(holding, correction)
  }

  content = Content { format: capture.format, holds: capture.levels }
  Lineage { content: with_hand_work(content, holding), looks: capture.levels }
}

pub fn Lineage.of_copy(self, holding: Holding, conversion: Conversion) -> Lineage {
  claim restores_nothing(self, result)
  claim result.content.format == (conversion.writes else @content.format)
  claim result.content.holds == conversion.holds_after(@content.holds)
  claim result.looks == conversion.looks_after(@looks)
  claim if holding.hand_work == HandWork {} { result.content == @content.after(conversion) }
  claim every correction: Correction {
    result.content.corrections.has(correction)
      == (is_hand_work_on(holding, correction)
        or (@content.corrections.has(correction) and carries(conversion, correction.part)))
  }

  // Every fall in a quality is put on record.
  claim every quality: Quality {
    if result.content.holds.of(quality) < @content.holds.of(quality) { result.has_lost(quality) }
  }

  // The record gains just those falls, and just the corrections that were left behind.
  claim every loss: Loss {
    result.losses.has(loss)
      == (@losses.has(loss)
        or (loss.at == holding.id
          and loss.from == @content.holds.of(loss.quality)
          and loss.to == result.content.holds.of(loss.quality)
          and loss.to < loss.from))
  }

  claim every lost: DroppedCorrection {
    result.dropped.has(lost)
      == (@dropped.has(lost)
        or (lost.at == holding.id
          and @content.corrections.has(lost.correction)
          and not carries(conversion, lost.correction.part)))
  }

  claim has_clean_record(result) == (has_clean_record(self) and not is_lossy(conversion, @content))

  converted = @content.after(conversion)
  left_behind = @content.corrections.filter(it => not carries(conversion, it.part))
  Lineage {
    content: with_hand_work(converted, holding),
    looks: conversion.looks_after(@looks),
    losses: copy @losses + losses_between(@content.holds, converted.holds, holding.id),
    dropped: copy @dropped
      + left_behind.map(correction => DroppedCorrection { correction, at: holding.id }),
    added_at: by_quality(quality => match conversion.effect_on(quality) {
      :add if not quality.is_of_image => some(holding.id)
      :discard => none
      else => @added_at.of(quality)
    }),
  }
}

pub spec fn is_hand_work_on(holding: Holding, correction: Correction) -> Bool {
  correction.file == holding.id and holding.hand_work.on(correction.part) is not none
}

// The later file has every loss that the earlier one had, and no more of any quality, unless that's
// text or contents which a machine has newly worked out.
pub spec fn restores_nothing(earlier: Lineage, later: Lineage) -> Bool {
  (every loss in earlier.losses { later.losses.has(loss) }) and every quality: Quality {
    later.content.holds.of(quality) <= earlier.content.holds.of(quality)
      or (not quality.is_of_image and later.content.holds.of(quality) == machine_made)
  }
}

pub spec fn has_clean_record(lineage: Lineage) -> Bool {
  lineage.losses.is_empty() and lineage.dropped.is_empty()
}

pub spec fn is_lossy(conversion: Conversion, input: Content) -> Bool {
  (any quality: Quality {
    conversion.holds_after(input.holds).of(quality) < input.holds.of(quality)
  }) or any correction in input.corrections { not carries(conversion, correction.part) }
}

pub fn Lineage.is_poorer_than_it_looks(self) -> Bool {
  claim result == (not has_clean_record(self) or any quality: Quality { @overstates(quality) })

  Quality.all.any(it => @overstates(it) or @has_lost(it)) or not @dropped.is_empty()
}

pub fn Lineage.has_lost(self, quality: Quality) -> Bool { @losses.any(it => it.quality == quality) }

pub fn Lineage.overstates(self, quality: Quality) -> Bool {
  @looks.of(quality) > @content.holds.of(quality)
}

// Returns the most of a quality that the line has ever held.
pub fn Lineage.peak(self, quality: Quality) -> Level {
  var highest = @content.holds.of(quality)
  for loss in @losses {
    if loss.quality == quality { highest = max(highest, loss.from) }
  }

  highest
}

fn losses_between(before: Levels, after: Levels, at: Id) -> List<Loss> {
  Quality.all
    .filter(quality => after.of(quality) < before.of(quality))
    .map(quality => Loss { quality, from: before.of(quality), to: after.of(quality), at })
}

fn with_hand_work(take content: Content, holding: Holding) -> Content {
  claim if holding.hand_work == HandWork {} { result == old content }

  own = holding.hand_work.parts().map(part => Correction { file: holding.id, part })
  Content { ..content, corrections: content.corrections + own }
}
