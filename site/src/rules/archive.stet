// All that the officer has recorded. An Archive can only be made from records that fit together.
import json { Json }
import ./consent { has_no_idle_waiver, is_same_record }
import ./content { Correction }
import ./conversion { Conversion }
import ./descent {
  a_kept_line_bears_the_same, bears, keeps_every_line, the_survey_finds_what_is_borne,
}
import ./holding { Holding, Requirements }
import ./ids { Id }
import ./quality { Quality }
import ./survey { Survey }
import ./workshop { Workshop }

pub type Archive { pub readonly workshop: Workshop, pub readonly holdings: List<Holding> }
  // Every copy comes after its source, so no file descends from itself.
  claim every at in 0..@holdings.size { has_origin(@workshop, @holdings, at) }
  claim has_distinct_ids(@holdings)
  claim is_well_formed(@workshop, @holdings)

pub Archive is Json { is_saved = true }

// Returns none if the records don't fit together. Every edit comes through here, so this is where a
// waiver lapses for a correction that its file no longer carries. Otherwise it would cover later
// work that's recorded in the same place, or on a new file with a removed one's id.
pub fn Archive.of(take workshop: Workshop, take holdings: List<Holding>) -> Archive? {
  claim if result is some(made) {
    identical(made.workshop, workshop)
      and has_no_idle_waiver(made)
      and made.holdings.size == holdings.size
      and every at, file in made.holdings { is_same_record(file, holdings[at]) }
  }

  claim if result is some(made) {
    every at, file in made.holdings {
      every correction: Correction {
        file.requirements.waived.has(correction)
          == (holdings[at].requirements.waived.has(correction) and bears(made, at, correction))
      }
    }
  }

  for at in 0..holdings.size {
    if not has_origin(workshop, holdings, at) { return none }
  }

  if not has_distinct_ids(holdings) or not is_well_formed(workshop, holdings) { return none }
  archive = Archive { workshop, holdings }
  archive.waiving((at, correction) => archive.holdings[at].requirements.waived.has(correction))
}

// Gives the file at each position a waiver for just those of its corrections that `is_waived`
// picks.
pub fn Archive.waiving(self, is_waived: fn(Int, Correction) -> Bool) -> Archive {
  claim identical(result.workshop, @workshop) and result.holdings.size == @holdings.size
  claim every at, file in result.holdings {
    file == Holding {
      ..@holdings[at],
      requirements: Requirements { ..@holdings[at].requirements, waived: file.requirements.waived },
    } and every correction in file.requirements.waived { is_waived(at, correction) }
  }

  claim every at, file in result.holdings {
    every correction: Correction {
      file.requirements.waived.has(correction)
        == (bears(result, at, correction) and is_waived(at, correction))
    }
  }

  var holdings = @holdings
  survey = Survey.of(self)
  for at, file in survey.entries {
    invariant every done in 0..at {
      every correction: Correction {
        holdings[done].requirements.waived.has(correction)
          == (bears(self, done, correction) and is_waived(done, correction))
      }
    }

    proof the_survey_finds_what_is_borne(self, survey, at)
    carried = file.lineage.content.corrections
    holdings[at].requirements.waived = carried.filter(correction => is_waived(at, correction))
  }

  waived = Archive { workshop: @workshop, holdings }
  prove keeps_every_line(self, waived)
  prove every at in 0..@holdings.size {
    every correction: Correction { bears(waived, at, correction) == bears(self, at, correction) }
  } by {
    a_kept_line_bears_the_same(self, waived, at, at, correction)
  }

  waived
}

pub fn Archive.position_of(self, id: Id) -> Int? { position_in(@holdings, id) }

pub fn Archive.find(self, id: Id) -> read Holding? { @holdings.first_where(it => it.id == id) }

pub fn position_in(holdings: [Holding], id: Id) -> Int? {
  claim if result is some(at) { holdings.get(at)?.id == id }
  claim (result is none) == every file in holdings { file.id != id }

  holdings.find_where(it => it.id == id)
}

pub fn has_origin(workshop: Workshop, holdings: [Holding], at: Int) -> Bool {
  require 0 <= at < holdings.size
  claim never panics

  match holdings[at].origin {
    :captured(capture) => workshop.formats.has(capture.format)
    :made(making) => workshop.conversions.has(making.conversion)
      and position_in(holdings, making.source) is some(source)
      and source < at
  }
}

fn has_distinct_ids(holdings: [Holding]) -> Bool {
  every at in 0..holdings.size { position_in(holdings, holdings[at].id) == at }
}

fn is_well_formed(workshop: Workshop, holdings: [Holding]) -> Bool {
  workshop.formats.all((_, format) => is_known(workshop, format.successor))
    and workshop.conversions.all((_, conversion) => is_sound_conversion(workshop, conversion))
    and holdings.all(is_sound_holding)
    and holdings.all(file => is_known_place(workshop, file.place))
}

fn is_known(workshop: Workshop, format: Id?) -> Bool {
  workshop.formats.has(format else return true)
}

fn is_known_place(workshop: Workshop, place: Id?) -> Bool {
  workshop.places.has(place else return true)
}

fn is_sound_conversion(workshop: Workshop, conversion: Conversion) -> Bool {
  is_known(workshop, conversion.writes)
    and conversion.reads.all(format => workshop.formats.has(format))
    and Quality.all.all(quality => match conversion.effects.of(quality) {
      :reduce(level) | :pad(level) => 0 < level <= quality.top
      else => true
    })
}

// A replacement is newer than the file that it replaces, so two files can't replace each other.
fn is_sound_holding(holding: Holding) -> Bool {
  if holding.replaces is some(earlier) and earlier >= holding.id { return false }
  Quality.all.all(quality => {
    captured = if holding.origin is :captured(capture) { capture.levels.of(quality) } else { 0 }
    max(captured, holding.requirements.levels.of(quality) else 0) <= quality.top
  })
}
