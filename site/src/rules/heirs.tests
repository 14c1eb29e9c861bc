import ./assessment { Assessment, Status }
import ./fixtures { archive_of, corrected, damaged, duplicate, made, original, shrink }
import ./holding { Condition, Holding }
import ./quality { by_quality }

fn replacing(file: Holding, earlier: Id) -> Holding { Holding { ..file, replaces: earlier } }

// Returns the status of file 2, a damaged copy of the original, which these files come after.
fn status_before(later: List<Holding>) -> Status {
  Assessment.of(archive_of([original(1), damaged(made(2, 1, duplicate))].list() + later)).status(1)
}

test "a replacement that isn't kept only counts if it was replaced in its turn" {
  statuses = [Condition.intact, :damaged, :not_kept].map(condition => {
    assessment = Assessment.of(archive_of([
      original(1),
      damaged(made(2, 1, shrink)),
      Holding { ..made(3, 1, shrink), replaces: 2, condition: :not_kept },
      Holding { ..made(4, 1, shrink), replaces: 3, condition },
    ]))

    [1, 2, 3].map(at => assessment.status(at))
  })

  expect statuses[0] == [:replaced, :replaced, :replaceable]
  expect statuses[1] == [:replaced, :replaced, :to_remake]
  expect statuses[2] == [:to_remake, :not_kept, :not_kept]
}

test "what's given up on a replacement isn't given up on the file before it" {
  var settled = replacing(damaged(made(3, 1, duplicate)), 2)
  settled.requirements.levels = by_quality(_ => some(0))
  poorer = replacing(made(4, 1, shrink), 3)
  expect status_before([settled]) == :replaced
  expect status_before([settled, poorer]) == :to_remake

  // Any one heir that's enough will do.
  expect status_before([settled, poorer, replacing(made(5, 1, duplicate), 3)]) == :replaced
  expect status_before([settled, poorer, replacing(made(5, 1, duplicate), 2)]) == :replaced
}

test "a correction that's waived on a replacement is still required by the file before it" {
  lost = damaged(corrected(made(2, 1, duplicate), :text))
  var waived = replacing(damaged(made(3, 2, duplicate)), 2)
  waived.requirements.waived = [Correction { file: 2, part: :text }]
  files = [original(1), lost, waived, replacing(made(4, 1, duplicate), 3)]
  assessment = Assessment.of(archive_of(files))
  expect (assessment.status(1), assessment.status(2)) == (:beyond_reach, :replaced)
}

test "retouching on a replacement along the way is no obstacle, but any other is" {
  retouched = replacing(corrected(damaged(made(3, 1, duplicate)), :image), 2)
  expect status_before([retouched, replacing(corrected(made(4, 3, duplicate), :image), 3)])
    == :replaced

  var accepting = replacing(damaged(made(3, 1, duplicate)), 2)
  accepting.requirements.accepts_foreign_retouching = true
  stranger = Holding { ..corrected(made(4, 1, duplicate), :image), condition: :not_kept }
  heir = replacing(made(5, 4, duplicate), 3)
  expect status_before([accepting, stranger, heir]) == :to_remake

  // This was a replacement too, but the heir doesn't come by way of it.
  expect status_before([accepting, replacing(stranger, 2), heir]) == :to_remake
}

test "an intact file is still needed until one of its heirs is intact, and is counted if it's false" {
  poor = Holding { ..made(2, 1, shrink), is_master: true }
  files: List<Holding> = [original(1), poor, replacing(damaged(made(3, 1, shrink)), 2)]
  needed = Assessment.of(archive_of(files))
  expect needed.status(1) == :still_needed and needed.count_false_masters() == 1

  spared = Assessment.of(archive_of(files + [replacing(made(4, 1, shrink), 2)]))
  expect spared.status(1) == :replaced
  expect replacement_of(spared.survey, spared.survey.entries[1])?.holding.id == 4
}

// These two are cases that heir_harms.stet's `nothing_is_given_up_along_the_way` would let through.
test "a poor replacement doesn't count, even if its own replacement would have done" {
  poor = replacing(made(3, 1, shrink), 2)
  expect status_before([poor, replacing(made(4, 1, duplicate), 3)]) == :to_remake
}

test "a file that's sound or isn't kept is only replaced while its replacement is kept" {
  (condition, status) =
    each((Condition.intact, Status.replaceable), (Condition.not_kept, Status.not_kept))
  file = Holding { ..made(2, 1, duplicate), condition }
  newer = replacing(made(3, 1, duplicate), 2)
  expect Assessment.of(archive_of([original(1), file, newer])).status(1) == :replaced
  let_go = Holding { ..newer, condition: :not_kept }
  expect Assessment.of(archive_of([original(1), file, let_go])).status(1) == status
}
