import ./fixtures {
  archive_of, corrected, damaged, duplicate, jpeg, made, original, read_text, shrink,
  small_workshop, thumbnail, to_png,
}
import ./holding { Holding }

test "a sound archive has nothing to do, even if a file wasn't kept" {
  files = [original(1), Holding { ..made(2, 1, shrink), condition: :not_kept }]
  expect plan_for(Assessment.of(archive_of(files))) == Plan { jobs: [], beyond_reach: [] }
}

test "masters come first, and a copy waits for the file that it's made from" {
  files = [
    original(1),
    damaged(made(2, 1, shrink)),
    damaged(made(3, 2, thumbnail)),
    damaged(made(4, 1, read_text)),
    damaged(Holding { ..made(5, 1, duplicate), is_master: true }),
    damaged(corrected(made(6, 4, duplicate), :text)),
  ]
  plan = plan_for(Assessment.of(archive_of(files)))
  expect plan.jobs.map(job => files[job.file].id) == [5, 2, 4, 3]
  expect List.filled_by(4, position => plan.waits_for(position)) == [none, none, none, some(1)]
  expect plan.own_steps(3) == [thumbnail]
  expect plan.beyond_reach == [5]
}

test "a file that can only be read from an obsolete format comes before a master" {
  var workshop = small_workshop()
  workshop.formats[jpeg].standing = :obsolete
  files = [
    damaged(original(1)),
    made(2, 1, duplicate),
    Holding { ..original(3), condition: :not_kept },
    made(4, 3, shrink),
  ]
  plan = plan_for(Assessment.of(archive_of(files, workshop: workshop)))
  expect plan.jobs.map(job => (files[job.file].id, job.route.steps))
    == [(4, [to_png]), (1, [duplicate])]
}

test "a replacement may be retouched itself, but only inherits retouching if that's accepted" {
  var lost = damaged(made(2, 1, duplicate))
  source = corrected(made(3, 1, duplicate), :image)
  heir = Holding { ..made(4, 3, duplicate), replaces: 2 }
  redone = Holding { ..corrected(made(4, 1, duplicate), :image), replaces: 2 }
  for is_accepted in [false, true] {
    lost.requirements.accepts_foreign_retouching = is_accepted
    are_done = [redone, heir, corrected(heir, :image)].map(
      newer => plan_for(Assessment.of(archive_of([original(1), lost, source, newer]))).jobs
        .is_empty()
    )

    expect are_done == [true, is_accepted, is_accepted]
  }
}

test "a replacement counts only while it's of the same work, and meets the old file's needs" {
  lost = damaged(made(2, 1, duplicate))
  jobs_left = [made(4, 1, duplicate), made(4, 1, shrink), made(4, 3, duplicate)].map(newer => {
    files = [original(1), lost, original(3), Holding { ..newer, replaces: 2 }]
    plan_for(Assessment.of(archive_of(files))).jobs.size
  })

  expect jobs_left == [0, 1, 1]
}
