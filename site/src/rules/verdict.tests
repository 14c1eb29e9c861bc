import ./fixtures {
  archive_of, corrected, damaged, duplicate, jpeg, made, original, read_text, shrink,
  small_workshop, thumbnail, to_png, upscale,
}
import ./holding { Holding }
import ./workshop { Workshop }

// Words each verdict as the source's id and the steps, which are easy to compare.
fn judge(files: List<Holding>, workshop: Workshop = small_workshop()) -> List<Text> {
  verdicts_of(Survey.of(archive_of(files, workshop: workshop))).map(verdict => match verdict {
    :replaceable(route) => "{files[route.source].id}: {step_names(workshop, route)}"
    :falls_short(route) => "only {files[route.source].id}: {step_names(workshop, route)}"
    :no_route => "no route"
    :no_source => "no source"
  })
}

fn step_names(workshop: Workshop, route: Route) -> Text {
  route.steps.map(id => workshop.conversions[id].name).join(", ")
}

test "a small copy can be remade from its master, but not the other way round" {
  expect judge([original(1), made(2, 1, shrink)]) == ["only 2: Upscale", "1: Shrink"]
}

test "another work's scan is no source, and nor is a damaged file" {
  expect judge([original(1), original(2)]) == ["no source", "no source"]
  expect judge([damaged(original(1)), made(2, 1, shrink)])[1] == "no source"
}

test "a damaged original comes back from a faithful copy" {
  expect judge([damaged(original(1)), made(2, 1, shrink), made(3, 1, duplicate)])[0]
    == "3: Duplicate"
}

test "a false master is remade from the true one, and not as it was first made" {
  expect judge([original(1), made(2, 1, shrink), made(3, 2, upscale)])[2] == "1: Duplicate"
}

test "a thumbnail is remade as a thumbnail, by way of a file that has gone if need be" {
  expect judge([original(1), made(2, 1, shrink), made(3, 2, thumbnail)])[2] == "2: Thumbnail"
  expect judge([original(1), damaged(made(2, 1, shrink)), made(3, 2, thumbnail)])[2]
    == "1: Shrink, Thumbnail"
}

test "a conversion that's no longer available is no route" {
  var workshop = small_workshop()
  workshop.conversions[shrink].is_available = false
  expect judge([original(1), made(2, 1, shrink)], workshop: workshop)[1] == "no route"
}

test "hand corrections come back only from a file that carries them" {
  proofread = corrected(made(2, 1, read_text), :text)
  expect judge([original(1), proofread])[1] == "only 1: Read text"
  expect judge([original(1), proofread, made(3, 2, duplicate)])[1] == "3: Duplicate"

  // The same work done on another file isn't the same corrections.
  expect judge([original(1), proofread, corrected(made(3, 1, read_text), :text)])[1]
    == "only 1: Read text"
}

test "a retouched small copy and a sharp plain one don't add up to a retouched sharp one" {
  files = [original(1), damaged(corrected(made(2, 1, duplicate), :image)), made(3, 2, shrink)]
  expect judge(files)[1] == "only 1: Duplicate"
}

test "the officer's requirements decide, whether they're lower or higher" {
  var files = [original(1), made(2, 1, shrink), corrected(made(3, 1, read_text), :text)].list()
  files[0].requirements.levels.resolution = 2
  files[0].requirements.levels.detail = 2
  files[1].requirements.levels.resolution = 3
  files[2].requirements.needs_corrections = false
  expect judge(files) == ["2: Upscale", "only 1: Shrink", "1: Read text"]
}

test "an obsolete file moves to its successor from the best source, which may be itself" {
  var workshop = small_workshop()
  workshop.formats[jpeg].standing = :obsolete
  expect judge([original(1), made(2, 1, shrink)], workshop: workshop)[1] == "1: To PNG"
  orphan = [damaged(original(1)), made(2, 1, shrink)]
  expect judge(orphan, workshop: workshop)[1] == "2: To PNG"
  workshop.formats[jpeg].standing = :unreadable
  expect judge(orphan, workshop: workshop)[1] == "no source"
}

test "hand corrections that aren't required are still kept where they can be" {
  var proofread = corrected(made(2, 1, read_text), :text)
  proofread.requirements.needs_corrections = false
  expect judge([original(1), proofread, made(3, 2, duplicate)])[1] == "3: Duplicate"
}
