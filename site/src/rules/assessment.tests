import ./fixtures { archive_of, corrected, damaged, made, original, read_text, shrink }
import ./holding { Condition, Holding }

test "a file's status depends on whether it's needed now, and whether it has a route" {
  files = [
    original(1),
    made(2, 1, shrink),
    damaged(made(3, 1, shrink)),
    damaged(corrected(made(4, 1, read_text), :text)),
    damaged(made(5, 1, read_text)),
    Holding { ..made(6, 1, read_text), condition: :not_kept },
    Holding { ..made(7, 1, read_text), replaces: 5 },
  ]
  assessment = Assessment.of(archive_of(files))
  expect List.filled_by(7, at => assessment.status(at))
    == [:irreplaceable, :replaceable, :to_remake, :beyond_reach, :replaced, :not_kept, :replaceable]
}

test "a replacement that isn't kept only counts if it was replaced in its turn" {
  statuses = [Condition.intact, :damaged, :not_kept].map(condition => {
    assessment = Assessment.of(archive_of([
      original(1),
      damaged(made(2, 1, shrink)),
      Holding { ..made(3, 1, shrink), replaces: 2, condition: :not_kept },
      Holding { ..made(4, 1, shrink), replaces: 3, condition },
    ]))

    [1, 2, 3].map(at => assessment.status(at))
  })

  expect statuses[0] == [:replaced, :replaced, :replaceable]
  expect statuses[1] == [:replaced, :replaced, :to_remake]
  expect statuses[2] == [:to_remake, :not_kept, :not_kept]
}

test "a false master is counted until it's replaced or let go" {
  poor = Holding { ..made(2, 1, shrink), is_master: true }
  counts = [
    [original(1), poor].list(),
    [original(1), damaged(poor)].list(),
    [original(1), Holding { ..poor, condition: :not_kept }].list(),
    [original(1), poor, Holding { ..made(3, 1, shrink), replaces: 2 }].list(),
  ].map(files => Assessment.of(archive_of(files)).count_false_masters())

  expect counts == [1, 1, 0, 0]
}
