// Collections for tests to draw, with several works and a workshop of their own. They're small, and
// most conversions keep most things, so that a file often has several routes that tie.
import random { Rng }
import ./archive { Archive }
import ./content { Part }
import ./conversion { Conversion, Effect }
import ./fixtures { archive_of, corrected, jpeg, keeps, made, original, png, small_workshop, tiff }
import ./holding { Condition, HandWork, Holding }
import ./ids { Id }
import ./quality { ByQuality }
import ./workshop { Place, Standing }

pub fn collection(seed: u32) -> Archive {
  var rng = random.new(seed), workshop = small_workshop()
  formats: List<Id> = [tiff, jpeg, png]
  for format in formats {
    workshop.formats[format].standing =
      pick(edit rng, [Standing.current, :current, :current, :current, :obsolete, :unreadable])
    workshop.formats[format].successor = sometimes(edit rng, formats)
  }

  workshop.conversions = Map()
  for id in 1..=5 { workshop.conversions[id] = conversion(edit rng, formats) }

  var files: List<Holding> = [original(1)]
  for id in 2..=7 { files.push(file(edit rng, id)) }
  archive = archive_of(files, workshop: workshop)
  waives = files.map(_ => rng.below(3) == 0)
  archive.waiving((at, _) => waives[at])
}

// Every file is a master, and most conversions pad or reduce something.
pub fn padded_collection(seed: u32) -> Archive {
  archive = collection(seed)
  var rng = random.new(seed), workshop = archive.workshop
  for _, edit tool in workshop.conversions {
    tool.effects.resolution =
      pick(edit rng, [Effect.keep, :reduce(2), :reduce(3), :pad(3), :pad(5), :discard])
    tool.effects.color =
      sometimes(edit rng, [Effect.reduce(2), :pad(2), :pad(3), :pad(4)]) else :keep
  }

  archive_of(archive.holdings.map(it => Holding { ..it, is_master: true }), workshop: workshop)
}

// Every file is a master, and the image is seldom harmed, so a flag mostly comes of a detour.
pub fn true_masters(seed: u32) -> Archive {
  archive = collection(seed)
  var rng = random.new(seed), workshop = archive.workshop, files = archive.holdings
  for _, edit tool in workshop.conversions {
    tool.effects.resolution = sometimes(edit rng, [Effect.pad(5), :reduce(4)]) else :keep
    tool.effects.color = sometimes(edit rng, [Effect.pad(3), :pad(4)]) else :keep
    tool.effects.text = pick(edit rng, [Effect.keep, :add, :discard])
  }

  for edit drawn in files {
    drawn.is_master = true
    if rng.below(3) > 0 { drawn.hand_work = HandWork {} }
    if edit drawn.origin is :captured(capture) {
      (capture.levels.resolution, capture.levels.color) = (4, 3)
    }
  }

  archive_of(files, workshop: workshop)
}

// Many files have backups, and backups of those. A conversion that keeps everything may name a
// format to write, so that it's a plain copy of some files and not of others.
pub fn backed_up(archive: Archive, seed: u32) -> Archive {
  var rng = random.new(seed), workshop = archive.workshop, files = archive.holdings
  for id in 6..=7 {
    workshop.conversions[id] = Conversion {
      ..conversion(edit rng, [tiff, jpeg, png]),
      effects: keeps,
    }
  }

  for id in 8..=12 {
    backup = made(id, rng.below(id - 1) + 1, pick(edit rng, [6, 7]))
    files.push(Holding {
      ..if rng.below(4) == 0 { file(edit rng, id) } else { backup },
      origin: backup.origin,
      is_master: rng.below(2) == 0,
      condition: sometimes(edit rng, [Condition.damaged, :not_kept]) else :intact,
    })
  }

  archive_of(files, workshop: workshop)
}

// Most files are in one of three places. Some have been remade, or are only said to have been, and
// their replacements may have met with trouble since. The records aren't in the outline's order.
pub fn placed_collection(seed: u32) -> Archive {
  archive = collection(seed)
  var rng = random.new(seed), workshop = archive.workshop, files = archive.holdings
  for id in 1..=3 { workshop.places[id] = Place { name: "Place {id}" } }
  workshop.conversions[6] = Conversion {
    name: "Copy",
    effects: keeps,
    is_available: rng.below(2) == 0,
  }

  for id in 8..=12 {
    earlier = rng.below(id - 1) + 1
    newer = if rng.below(3) == 0 { file(edit rng, id) } else { made(id, earlier, 6) }
    files.push(Holding {
      ..newer,
      replaces: earlier,
      condition: sometimes(edit rng, [Condition.damaged, :damaged, :not_kept]) else :intact,
    })
  }

  places: List<Id?> = [1, 1, 1, 2, 2, 3, none]
  for edit drawn in files { drawn.place = pick(edit rng, places) }
  archive_of(files, workshop: workshop)
}

// The officer has since asked less of many replacements than of the files that they replace.
pub fn lowered_collection(seed: u32) -> Archive {
  archive = placed_collection(seed)
  var rng = random.new(seed), files = archive.holdings
  for edit drawn in files {
    if drawn.replaces is none { continue }
    drawn.requirements.levels.resolution = pick(edit rng, [some(0), some(2), none])
    drawn.requirements.levels.text = pick(edit rng, [some(0), none])
    drawn.requirements.accepts_foreign_retouching = rng.below(2) == 0
  }

  waives = files.map(it => it.replaces is not none and rng.below(2) == 0)
  archive_of(files, workshop: archive.workshop)
    .waiving((at, correction) => waives[at] or files[at].requirements.waived.has(correction))
}

fn conversion(edit rng: Rng, formats: [Id]) -> Conversion {
  Conversion {
    name: "Drawn",
    reads: if sometimes(edit rng, formats) is some(format) { [format] } else { [] },
    writes: sometimes(edit rng, formats),
    least_resolution: sometimes(edit rng, [3]) else 0,
    is_available: rng.below(6) > 0,
    effects: ByQuality {
      ..keeps,
      resolution: sometimes(edit rng, [Effect.reduce(2), :reduce(4), :pad(5), :discard]) else :keep,
      text: sometimes(edit rng, [Effect.add, :discard]) else :keep,
      contents: sometimes(edit rng, [Effect.add, :discard]) else :keep,
    },
  }
}

fn file(edit rng: Rng, id: Id) -> Holding {
  var drawn = if rng.below(8) == 0 {
    original(id)
  } else {
    made(id, rng.below(id - 1) + 1, rng.below(5) + 1)
  }

  drawn.is_master = rng.below(3) == 0
  drawn.condition = sometimes(edit rng, [Condition.damaged, :damaged, :not_kept]) else :intact
  drawn.requirements.levels.resolution = sometimes(edit rng, [0, 2, 5])
  drawn.requirements.accepts_foreign_retouching = rng.below(3) == 0
  while sometimes(edit rng, [Part.image, :image, :text, :contents]) is some(part) {
    drawn = corrected(drawn, part)
  }

  drawn
}

fn pick<T: Copy>(edit rng: Rng, choices: [T]) -> T { choices[rng.below(choices.size)] }

// Returns none two times in three.
fn sometimes<T: Copy>(edit rng: Rng, choices: [T]) -> T? {
  if rng.below(3) == 0 { pick(edit rng, choices) } else { none }
}
