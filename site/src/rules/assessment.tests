import ./content { Correction }
import ./drawn
import ./fixtures { archive_of, corrected, damaged, duplicate, made, original, read_text, shrink }
import ./heirs { replacement_of }
import ./holding { Condition, Holding }
import ./ids { Id }
import ./quality { by_quality }

test "a file's status depends on whether it's needed now, and whether it has a route" {
  files = [
    original(1),
    made(2, 1, shrink),
    damaged(made(3, 1, shrink)),
    damaged(corrected(made(4, 1, read_text), :text)),
    damaged(made(5, 1, read_text)),
    Holding { ..made(6, 1, read_text), condition: :not_kept },
    Holding { ..made(7, 1, read_text), replaces: 5 },
  ]
  assessment = Assessment.of(archive_of(files))
  expect List.filled_by(7, at => assessment.status(at))
    == [:irreplaceable, :replaceable, :to_remake, :beyond_reach, :replaced, :not_kept, :replaceable]
}

test "a replacement that isn't kept only counts if it was replaced in its turn" {
  statuses = [Condition.intact, :damaged, :not_kept].map(condition => {
    assessment = Assessment.of(archive_of([
      original(1),
      damaged(made(2, 1, shrink)),
      Holding { ..made(3, 1, shrink), replaces: 2, condition: :not_kept },
      Holding { ..made(4, 1, shrink), replaces: 3, condition },
    ]))

    [1, 2, 3].map(at => assessment.status(at))
  })

  expect statuses[0] == [:replaced, :replaced, :replaceable]
  expect statuses[1] == [:replaced, :replaced, :to_remake]
  expect statuses[2] == [:to_remake, :not_kept, :not_kept]
}

test "a false master is counted until it's replaced or let go" {
  poor = Holding { ..made(2, 1, shrink), is_master: true }
  counts = [
    [original(1), poor].list(),
    [original(1), damaged(poor)].list(),
    [original(1), Holding { ..poor, condition: :not_kept }].list(),
    [original(1), poor, Holding { ..made(3, 1, shrink), replaces: 2 }].list(),
  ].map(files => Assessment.of(archive_of(files)).count_false_masters())

  expect counts == [1, 1, 0, 0]
}

fn replacing(file: Holding, earlier: Id) -> Holding { Holding { ..file, replaces: earlier } }

// Returns the status of file 2, a damaged copy of the original, which these files come after.
fn status_before(later: List<Holding>) -> Status {
  Assessment.of(archive_of([original(1), damaged(made(2, 1, duplicate))].list() + later)).status(1)
}

test "what's given up on a replacement isn't given up on the file before it" {
  var settled = replacing(damaged(made(3, 1, duplicate)), 2)
  settled.requirements.levels = by_quality(_ => some(0))
  poorer = replacing(made(4, 1, shrink), 3)
  expect status_before([settled]) == :replaced
  expect status_before([settled, poorer]) == :to_remake

  // Any one heir that's enough will do.
  expect status_before([settled, poorer, replacing(made(5, 1, duplicate), 3)]) == :replaced
  expect status_before([settled, poorer, replacing(made(5, 1, duplicate), 2)]) == :replaced
}

test "nor is a hand correction that's waived on a replacement" {
  lost = damaged(corrected(made(2, 1, duplicate), :text))
  var waived = replacing(damaged(made(3, 2, duplicate)), 2)
  waived.requirements.waived = [Correction { file: 2, part: :text }]
  files = [original(1), lost, waived, replacing(made(4, 1, duplicate), 3)]
  assessment = Assessment.of(archive_of(files))
  expect (assessment.status(1), assessment.status(2)) == (:beyond_reach, :replaced)
}

test "retouching on a replacement along the way is no obstacle, but any other is" {
  retouched = replacing(corrected(damaged(made(3, 1, duplicate)), :image), 2)
  expect status_before([retouched, replacing(corrected(made(4, 3, duplicate), :image), 3)])
    == :replaced

  var accepting = replacing(damaged(made(3, 1, duplicate)), 2)
  accepting.requirements.accepts_foreign_retouching = true
  stranger = Holding { ..corrected(made(4, 1, duplicate), :image), condition: :not_kept }
  heir = replacing(made(5, 4, duplicate), 3)
  expect status_before([accepting, stranger, heir]) == :to_remake

  // This was a replacement too, but the heir doesn't come by way of it.
  expect status_before([accepting, replacing(stranger, 2), heir]) == :to_remake
}

test "an intact file is still needed until one of its heirs is intact, and is counted if it's false" {
  poor = Holding { ..made(2, 1, shrink), is_master: true }
  files: List<Holding> = [original(1), poor, replacing(damaged(made(3, 1, shrink)), 2)]
  needed = Assessment.of(archive_of(files))
  expect needed.status(1) == :still_needed and needed.count_false_masters() == 1

  spared = Assessment.of(archive_of(files + [replacing(made(4, 1, shrink), 2)]))
  expect spared.status(1) == :replaced
  expect replacement_of(spared.survey, spared.survey.entries[1])?.holding.id == 4
}

test "a work has the same hopes by itself as it has among the others" (seed: u32) {
  survey = Survey.of(drawn.placed_collection(seed))
  works = Set.of(survey.entries.map(it => it.work))
  whole = with_every_conversion(survey, works)
  for work in works {
    alone = with_every_conversion(survey, Set.of([work]))
    for at, file in alone.survey.entries {
      among_all = whole.survey.position_of(file.holding.id) else panic("it's there")
      expect hoped_steps(alone.verdicts[at]) == hoped_steps(whole.verdicts[among_all])
    }
  }
}

fn hoped_steps(verdict: Verdict) -> List<Id>? {
  if verdict is :replaceable(route) { route.steps } else { none }
}
