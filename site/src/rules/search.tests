import ./fixtures {
  alto, duplicate, jpeg, png, read_text, scan, shrink, small_workshop, thumbnail, tiff,
}

const master = Content { format: tiff, holds: scan }

test "the first way to each thing is the shortest" {
  outcomes = outcomes_from(small_workshop(), master)
  expect outcomes.first_where(it => it.content == master)?.steps == [duplicate]
  expect outcomes.first_where(it => it.content.format == alto)?.steps == [read_text]
  expect outcomes.first_where(it => it.content.holds.resolution == 1)?.steps == [shrink, thumbnail]
}

test "nothing comes of a format that no conversion reads" {
  var workshop = small_workshop()
  workshop.conversions[duplicate].reads = [tiff, jpeg]
  expect outcomes_from(workshop, Content { ..master, format: png }).is_empty()
}
