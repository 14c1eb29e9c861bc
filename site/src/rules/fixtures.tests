// A small workshop, and ways to write files, that the rules' tests share.
import ./archive { Archive }
import ./content { Part }
import ./conversion { Conversion, Effect }
import ./holding { Capture, Holding, Making }
import ./ids { Id }
import ./quality { ByQuality, Levels, by_quality }
import ./workshop { Format, Workshop }

pub const tiff: Id = 1
pub const jpeg: Id = 2
pub const alto: Id = 3
pub const png: Id = 4

pub const duplicate: Id = 1
pub const shrink: Id = 2
pub const upscale: Id = 3
pub const read_text: Id = 4
pub const thumbnail: Id = 5
pub const to_png: Id = 6

pub const scan = Levels { resolution: 5, color: 4, detail: 3, margins: 3, text: 0, contents: 0 }
pub const keeps: ByQuality<Effect> = by_quality(_ => Effect.keep)

pub fn small_workshop() -> Workshop {
  var workshop = Workshop {}
  workshop.formats[tiff] = Format { name: "TIFF" }
  workshop.formats[jpeg] = Format { name: "JPEG", successor: png }
  workshop.formats[alto] = Format { name: "ALTO" }
  workshop.formats[png] = Format { name: "PNG" }

  workshop.conversions[duplicate] = Conversion { name: "Duplicate", effects: keeps }
  workshop.conversions[shrink] = Conversion {
    name: "Shrink",
    reads: [tiff],
    writes: jpeg,
    effects: ByQuality { ..keeps, resolution: :reduce(2), detail: :reduce(2) },
  }

  workshop.conversions[upscale] = Conversion {
    name: "Upscale",
    reads: [jpeg],
    writes: tiff,
    effects: ByQuality { ..keeps, resolution: :pad(5), detail: :pad(3) },
  }

  workshop.conversions[read_text] = Conversion {
    name: "Read text",
    reads: [tiff],
    writes: alto,
    least_resolution: 3,
    effects: ByQuality { ..keeps, resolution: :discard, text: :add },
  }

  workshop.conversions[thumbnail] = Conversion {
    name: "Thumbnail",
    reads: [jpeg],
    effects: ByQuality { ..keeps, resolution: :reduce(1) },
  }

  workshop.conversions[to_png] = Conversion {
    name: "To PNG",
    reads: [tiff, jpeg],
    writes: png,
    effects: keeps,
  }

  workshop
}

pub fn original(id: Id) -> Holding {
  origin = holding.Origin.captured(Capture { format: tiff, levels: scan })
  Holding { id, name: "File {id}", origin, is_master: true }
}

pub fn made(id: Id, source: Id, conversion: Id) -> Holding {
  Holding { id, name: "File {id}", origin: :made(Making { source, conversion }) }
}

pub fn archive_of(holdings: List<Holding>, workshop: Workshop = small_workshop()) -> Archive {
  Archive.of(workshop, holdings) else panic("the test's records don't fit together")
}

pub fn damaged(file: Holding) -> Holding { Holding { ..file, condition: :damaged } }

pub fn corrected(file: Holding, part: Part) -> Holding {
  var worked_on = file
  worked_on.hand_work.record(part, "")
  worked_on
}
