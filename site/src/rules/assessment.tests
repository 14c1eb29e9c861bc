import ./drawn
import ./fixtures { archive_of, corrected, damaged, made, original, read_text, shrink }
import ./holding { Holding }
import ./ids { Id }

test "a file's status depends on whether it's needed now, and whether it has a route" {
  files = [
    original(1),
    made(2, 1, shrink),
    damaged(made(3, 1, shrink)),
    damaged(corrected(made(4, 1, read_text), :text)),
    damaged(made(5, 1, read_text)),
    Holding { ..made(6, 1, read_text), condition: :not_kept },
    Holding { ..made(7, 1, read_text), replaces: 5 },
  ]
  assessment = Assessment.of(archive_of(files))
  expect List.filled_by(7, at => assessment.status(at))
    == [:irreplaceable, :replaceable, :to_remake, :beyond_reach, :replaced, :not_kept, :replaceable]
}

test "a false master is counted until it's replaced or let go" {
  poor = Holding { ..made(2, 1, shrink), is_master: true }
  counts = [
    [original(1), poor].list(),
    [original(1), damaged(poor)].list(),
    [original(1), Holding { ..poor, condition: :not_kept }].list(),
    [original(1), poor, Holding { ..made(3, 1, shrink), replaces: 2 }].list(),
  ].map(files => Assessment.of(archive_of(files)).count_false_masters())

  expect counts == [1, 1, 0, 0]
}

test "a work has the same hopes by itself as it has among the others" (seed: u32) {
  survey = Survey.of(drawn.placed_collection(seed))
  works = Set.of(survey.entries.map(it => it.work))
  whole = with_every_conversion(survey, works)
  for work in works {
    alone = with_every_conversion(survey, Set.of([work]))
    for at, file in alone.survey.entries {
      among_all = whole.survey.position_of(file.holding.id) else panic("it's there")
      expect hoped_steps(alone.verdicts[at]) == hoped_steps(whole.verdicts[among_all])
    }
  }
}

fn hoped_steps(verdict: Verdict) -> List<Id>? {
  if verdict is :replaceable(route) { route.steps } else { none }
}
