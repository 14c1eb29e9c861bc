import ./drawn
import ./fixtures { archive_of, duplicate, made, original, shrink, thumbnail }
import ./ids { Id }
import ./survey { Survey }

fn ids(archive: Archive?) -> List<Id>? { archive?.holdings.map(it => it.id) }

fn two_works() -> Archive {
  archive_of([original(1), made(2, 1, shrink), made(3, 2, thumbnail), original(4)])
}

test "a new copy goes under its source" {
  expect new_file_id(two_works()) == 5
  expect ids(with_file(two_works(), made(5, 1, duplicate))) == [1, 2, 3, 5, 4]
}

test "a file that's given another source takes its copies along" {
  expect ids(with_file(two_works(), made(2, 4, shrink))) == [1, 4, 2, 3]
}

test "a file can't be made from its own copy" {
  expect with_file(two_works(), made(1, 3, duplicate)) is none
}

test "removing a file removes its copies, and nothing goes on naming it" {
  replaced =
    with_file(two_works(), Holding { ..made(5, 1, shrink), replaces: 2 }) else panic("it fits")
  rest = without_branch(replaced, 2) else panic("it fits")
  expect ids(rest) == [1, 5, 4] and rest.holdings[1].replaces is none
}

type Position = Int where 0 <= it <= 6

fn is_within(archive: Archive, at: Position, top: Position) -> Bool {
  at == top or Survey.of(archive).entries[at].ancestors.has(top)
}

// A waiver may lapse with a move, which waivers.tests looks at.
fn records(files: [Holding]) -> List<Holding> {
  files
    .map(it => Holding {
      ..it,
      requirements: holding.Requirements { ..it.requirements, waived: [] },
    })
    .sorted_by(it => it.id)
}

test "a removal takes a file and its descendants, and leaves the rest as they were" (
  seed: u32,
  top: Position,
) {
  archive = drawn.collection(seed)
  rest = archive.holdings.filter(it => not is_within(archive, it.id - 1, top))
  expect without_branch(archive, archive.holdings[top].id)?.holdings == rest
}

test "a copy can be moved under any file but its own descendants, and only its source changes" (
  seed: u32,
  from: Position,
  to: Position,
) {
  archive = drawn.collection(seed)
  var files = copy archive.holdings
  :made(making) = copy files[from].origin else return
  files[from].origin = :made(Making { ..making, source: files[to].id })
  move = nesting.Move { id: key_of(files[from]), parent: key_of(files[to]), before: none }
  for edited in [with_move(archive, move), with_file(archive, files[from])] {
    expect (edited is none) == is_within(archive, to, from)
    if edited is some(moved) { expect records(moved.holdings) == records(files) }
  }
}
