import ./drawn

test "an edition reads back, and an earlier release finds its archive in the same text" (
  seed: u32,
) {
  start = Edition.of(drawn.collection(seed), 7)
  edition = start.edited_to(drawn.placed_collection(seed), 8)
  text = json.encode(edition)
  expect read_edition(text) == edition and read_archive(text) == edition.archive()
}
