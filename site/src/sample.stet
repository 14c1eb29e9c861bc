// The collection that a first visit starts with. Its works and their histories are invented.
import ./rules/archive { Archive }
import ./rules/conversion { Conversion, Effect }
import ./rules/holding { Capture, Condition, HandWork, Holding, Making }
import ./rules/ids { Id }
import ./rules/quality { ByQuality, Levels, by_quality }
import ./rules/workshop { Format, Place, Workshop }

const tiff: Id = 1
const jpeg_2000: Id = 2
const jpeg: Id = 3
const pdf: Id = 4
const djvu: Id = 5
const alto: Id = 6
const epub: Id = 7
const webp: Id = 8

const verified_copy: Id = 1
const pack: Id = 2
const unpack: Id = 3
const crop: Id = 4
const web_image: Id = 5
const thumbnail: Id = 6
const upscale: Id = 7
const read_text: Id = 8
const searchable_pdf: Id = 9
const e_book: Id = 10
const to_djvu: Id = 11
const djvu_to_pdf: Id = 12
const rasterize: Id = 13
const to_webp: Id = 14

const main_store: Id = 1
const tape_vault: Id = 2
const web_server: Id = 3

// The page opens on a false master, which shows best what it is for.
pub const first_shown: Id = 6

pub fn collection() -> Archive {
  workshop = Workshop { formats: formats(), conversions: conversions(), places: places() }
  files = herbal() + gazette() + chart() + tide_tables()
  Archive.of(workshop, files.map(file => Holding { ..file, place: place_of(file.id) }))
    else panic("the sample's records fit together")
}

fn places() -> Map<Id, Place> {
  var all = Map<Id, Place>()
  all[main_store] = Place { name: "Main store" }
  all[tape_vault] = Place { name: "Tape vault" }
  all[web_server] = Place { name: "Web server" }
  all
}

table place_of(file: Id) -> Id? {
  1 or 3 or 7 or 11 or 12 or 14 or 17 => main_store
  2 or 13 or 16                       => tape_vault
  4 or 5 or 6 or 8 or 10 or 15 or 18  => web_server
  else                                => none
}

fn formats() -> Map<Id, Format> {
  var all = Map<Id, Format>()
  all[tiff] = Format { name: "TIFF", successor: jpeg_2000 }
  all[jpeg_2000] = Format { name: "JPEG 2000", successor: tiff }
  all[jpeg] = Format { name: "JPEG", successor: webp }
  all[pdf] = Format { name: "PDF" }
  all[djvu] = Format { name: "DjVu", standing: :obsolete, successor: pdf }
  all[alto] = Format { name: "ALTO" }
  all[epub] = Format { name: "EPUB" }
  all[webp] = Format { name: "WebP" }
  all
}

fn conversions() -> Map<Id, Conversion> {
  keeps = by_quality(_ => Effect.keep)
  image = ByQuality { ..keeps, text: :discard, contents: :discard }
  trimmed = ByQuality { ..image, color: :reduce(3), margins: :reduce(2) }
  compressed = ByQuality { ..trimmed, detail: :reduce(2) }
  for_screens = ByQuality { ..compressed, resolution: :reduce(2) }
  tiny = ByQuality { ..compressed, resolution: :reduce(1), detail: :reduce(1), margins: :reduce(1) }
  inflated = ByQuality { ..image, resolution: :pad(5), color: :pad(4), detail: :pad(3) }
  words = ByQuality { ..image, resolution: :discard, text: :add }
  searchable = ByQuality { ..compressed, resolution: :reduce(3), text: :add }
  bitonal = ByQuality { ..searchable, color: :reduce(1), detail: :reduce(1) }
  reflowed = ByQuality { ..keeps, resolution: :discard, contents: :add }
  flattened = ByQuality { ..image, resolution: :reduce(4) }
  lossless: List<Id> = [tiff, jpeg_2000]

  var all = Map<Id, Conversion>()
  all[verified_copy] = Conversion { name: "Verified copy", effects: keeps }
  all[pack] = tool("Pack without loss", [tiff], jpeg_2000, image)
  all[unpack] = tool("Unpack to TIFF", [jpeg_2000], tiff, image)
  all[crop] = tool("Crop and straighten", [tiff], tiff, trimmed)
  all[web_image] = tool("Shrink for the web", lossless, jpeg, for_screens)
  all[thumbnail] = tool("Make thumbnails", [jpeg], jpeg, tiny)
  all[upscale] = tool("Upscale to TIFF", [jpeg], tiff, inflated)
  all[read_text] = Conversion {
    ..tool("Recognize text", lossless, alto, words),
    least_resolution: 3,
  }

  all[searchable_pdf] = Conversion {
    ..tool("Bind as searchable PDF", lossless, pdf, searchable),
    least_resolution: 3,
  }

  all[e_book] = tool("Build an e-book", [alto], epub, reflowed)
  all[to_djvu] = Conversion { ..tool("Encode as DjVu", [tiff], djvu, bitonal), is_available: false }
  all[djvu_to_pdf] = tool("Move DjVu to PDF", [djvu], pdf, keeps)
  all[rasterize] = Conversion {
    ..tool("Rasterize pages", [pdf], tiff, flattened),
    is_available: false,
  }

  all[to_webp] = tool("Encode as WebP", [tiff, jpeg_2000, jpeg], webp, for_screens)
  all
}

fn herbal() -> List<Holding> {
  levels = Levels { resolution: 5, color: 4, detail: 3, margins: 3, text: 0, contents: 0 }
  proofreading = HandWork { text: "Black-letter type proofread by volunteers" }
  [
    original(1, "Ashcombe Herbal, 1597", tiff, levels),
    master(made(2, "Vault copy", 1, pack)),
    made(3, "Cropped pages", 1, crop),
    made(4, "Web images", 3, web_image, condition: :damaged),
    made(5, "Thumbnails", 4, thumbnail, condition: :damaged),
    master(made(6, "Exhibition master", 4, upscale)),
    Holding { ..made(7, "Proofread text", 3, read_text), hand_work: proofreading },
    made(8, "E-book", 7, e_book),
  ]
}

fn gazette() -> List<Holding> {
  levels = Levels { resolution: 4, color: 2, detail: 3, margins: 2, text: 0, contents: 0 }
  [
    Holding { ..original(9, "Harbour Gazette, 1851", tiff, levels), condition: :not_kept },
    made(10, "Reading room edition", 9, to_djvu),
    made(11, "Browsing images", 9, web_image),
    master(made(12, "Preservation master", 11, upscale)),
  ]
}

fn chart() -> List<Holding> {
  levels = Levels { resolution: 5, color: 4, detail: 3, margins: 3, text: 0, contents: 0 }
  retouching = HandWork { image: "Torn folds rejoined by a conservator" }
  [
    original(13, "Chart of the Sound, 1788", tiff, levels),
    Holding { ..made(14, "Restored chart", 13, crop, condition: :damaged), hand_work: retouching },
    made(15, "Catalog image", 14, web_image),
  ]
}

fn tide_tables() -> List<Holding> {
  levels = Levels { resolution: 5, color: 3, detail: 3, margins: 2, text: 2, contents: 2 }
  [
    original(16, "Tide Tables, 2004", pdf, levels),
    made(17, "Page images", 16, rasterize),
    made(18, "Reading copy", 17, searchable_pdf),
  ]
}

fn tool(name: Str, reads: [Id], writes: Id, effects: ByQuality<Effect>) -> Conversion {
  Conversion { name, reads, writes, effects }
}

fn original(id: Id, name: Str, format: Id, levels: Levels) -> Holding {
  master(Holding { id, name, origin: :captured(Capture { format, levels }) })
}

fn made(id: Id, name: Str, source: Id, conversion: Id, condition: Condition = :intact) -> Holding {
  Holding { id, name, origin: :made(Making { source, conversion }), condition }
}

fn master(holding: Holding) -> Holding { Holding { ..holding, is_master: true } }
