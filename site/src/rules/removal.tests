import ../explain { why_it_stays }
import ./content { Correction }
import ./conversion { Conversion, Effect }
import ./drawn
import ./fixtures {
  archive_of, corrected, duplicate, keeps, made, original, shrink, small_workshop, thumbnail,
  to_png, upscale,
}
import ./holding
import ./ids { Id }
import ./quality { ByQuality }

const pad: Id = 7
const add_text: Id = 8
const drop_text: Id = 9

// Returns an original, a copy of that by `first` and a copy of the copy by `second`.
fn line(first: Id, second: Id) -> List<Holding> {
  [original(1), made(2, 1, first), made(3, 2, second)]
}

fn with_more_tools(files: List<Holding>) -> Archive {
  var workshop = small_workshop()
  for (id, effects) in [
    (pad, ByQuality { ..keeps, resolution: Effect.pad(5) }),
    (add_text, ByQuality { ..keeps, text: Effect.add }),
    (drop_text, ByQuality { ..keeps, text: Effect.discard }),
  ] {
    workshop.conversions[id] = Conversion { name: "Tool {id}", effects }
  }

  archive_of(files, workshop: workshop)
}

// Returns the file that stops the removal, and why.
fn refusal(files: List<Holding>, id: Id) -> (Id, Mistake)? {
  rest = without_just(with_more_tools(files), id) catch wrong {
    return (wrong.was.holding.id, wrong.mistake)
  }

  expect rest?.holdings.size == files.size - 1
  none
}

test "a removed file's copies take its position, even if the records aren't in the outline's order" {
  files = [(2, 1), (3, 1), (4, 1), (5, 3), (6, 3), (7, 5)].map(it => made(it.0, it.1, duplicate))
  rest = without_just(archive_of([original(1)] + files), 3) else panic("it fits")
  expect rest.holdings.map(it => (it.id, it.source() else 0))
    == [(1, 0), (2, 1), (5, 1), (7, 5), (6, 1), (4, 1)]
}

test "an original, or a file that isn't there, can't be removed this way" {
  expect without_just(archive_of(line(duplicate, duplicate)), each(1, 9)) is none
}

test "nothing goes on naming the file, and other replacements stay on record" {
  replacements = [(4, 3), (5, 2)].map(it => Holding { ..made(it.0, 1, duplicate), replaces: it.1 })
  rest = without_just(archive_of(line(duplicate, duplicate) + replacements), 2)
  expect rest?.holdings.filter_map(it => it.replaces) == [3]
}

test "a loss doesn't come back, and what was added doesn't go" {
  expect refusal(line(shrink, upscale), 2) == (3, :holds(:resolution))
  expect refusal(line(add_text, duplicate), 2) == (3, :holds(:text))
}

test "a file keeps its format, and what it's saved as" {
  expect refusal(line(to_png, duplicate), 2) == (3, :format)
  expect refusal(line(shrink, pad) + [made(4, 3, duplicate)], 3) == (4, :looks(:resolution))
}

test "a step can go if each of its copies' conversions does as much" {
  files = line(shrink, thumbnail) + [made(4, 3, thumbnail)]
  expect refusal(files, 3) is none
  expect refusal(files + [made(5, 3, duplicate)], 3) == (5, :holds(:resolution))
}

test "a copy may move under a file whose format its conversion doesn't read" {
  expect refusal(line(shrink, to_png) + [made(4, 3, shrink)], 3) is none
}

test "hand work that a copy carries stays on record, even if it's waived" {
  var files = line(duplicate, duplicate)
  files[1] = corrected(files[1], each(content.Part.all))
  expect refusal(files, 2) == (3, :corrections)
  files[2].requirements.waived =
    files[1].hand_work.parts().map(part => Correction { file: 2, part })
  expect refusal(files, 2) == (3, :corrections)
}

test "hand work that the file left behind doesn't come back" {
  var files = line(add_text, add_text) + [made(4, 3, duplicate)]
  files[1] = corrected(files[1], :text)
  expect refusal(files, 3) == (4, :corrections)
}

test "hand work that no copy carries goes with its file, unless that would unflag a master" {
  var files = line(add_text, add_text) + [made(4, 3, duplicate)]
  files[1] = corrected(files[1], :text)
  expect refusal(files, 2) is none
  files[3].is_master = true
  expect refusal(files, 2) == (4, :unflagged)
}

test "text that was discarded and read again stays on record as lost" {
  expect refusal(line(add_text, drop_text) + [made(4, 3, add_text)], 3)
    == (4, :forgotten_loss(:text))
}

fn reason(files: List<Holding>, id: Id) -> Text {
  archive = with_more_tools(files)
  _ = without_just(archive, id) catch wrong { return why_it_stays(Survey.of(archive), "It", wrong) }
  ""
}

test "a refused removal's reason says what would be wrong" {
  expect reason(line(shrink, pad) + [made(4, 3, duplicate)], 3)
    .ends_with("“File 4” would seem to be saved as 150 ppi, though it’s saved as 600 ppi.")
  expect reason(line(add_text, drop_text) + [made(4, 3, add_text)], 3)
    .ends_with("would no longer show that its line has lost machine-read text.")

  var files = line(add_text, add_text) + [Holding { ..made(4, 3, duplicate), is_master: true }]
  files[1] = corrected(files[1], :text)
  expect reason(files, 3)
    .ends_with("would seem to carry the hand corrections made in File 2, which it has lost.")
  expect reason(files, 2)
    .ends_with("be flagged as a false master, though its line has lost hand corrections.")
}

// Lists what descends from `source` as the ticket words it: the removed file's copies stand in
// its position, and are recorded as made from `under`.
fn model(files: [Holding], removed: Id, source: Id?, under: Id?) -> List<Holding> {
  files.filter(it => it.source() == source).flat_map(file => {
    if file.id == removed { return model(files, removed, file.id, under) }
    var kept = copy file
    if file.origin is :made(making) {
      kept.origin = :made(Making { ..making, source: under else panic("a copy has a source") })
    }

    if file.replaces == removed { kept.replaces = none }
    [kept] + model(files, removed, file.id, file.id)
  })
}

fn facts(survey: Survey, id: Id) -> (content.Content, quality.Levels, List<Quality>, Bool) {
  file = survey.entries[survey.position_of(id) else panic("it's there")]
  lost = file.lineage.losses.map(it => it.quality)
  (
    file.lineage.content,
    file.lineage.looks,
    Quality.all.filter(it => lost.has(it)),
    file.is_false_master(),
  )
}

test "a removal does as the model does, and is only refused if that would misrecord a file" (
  seed: u32,
) {
  archive = drawn.backed_up(drawn.collection(seed), seed)
  for start in [archive, drawn.lowered_collection(seed), drawn.padded_collection(seed)] {
    for file in start.holdings.filter(it => it.source() is not none) {
      expected = model(start.holdings, file.id, none, none)
      (was, now) = (Survey.of(start), Survey.of(archive_of(expected, workshop: start.workshop)))
      first_wrong = expected.first_where(it => facts(now, it.id) != facts(was, it.id))?.id
      rest = without_just(start, file.id) catch wrong {
        expect wrong.was.holding.id == first_wrong
        continue
      }

      expect first_wrong is none and rest?.holdings == expected
    }
  }
}

test "a plain copy with no hand work can always be removed" (seed: u32) {
  archive = drawn.backed_up(drawn.collection(seed), seed)
  for at, file in Survey.of(archive).entries {
    if file.exemplar == at or not file.holding.hand_work.parts().is_empty() { continue }
    expect without_just(archive, file.holding.id) is not none
  }
}
