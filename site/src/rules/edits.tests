import ./fixtures { archive_of, duplicate, made, original, shrink, thumbnail }

fn ids(archive: Archive?) -> List<Id>? { archive?.holdings.map(it => it.id) }

fn two_works() -> Archive {
  archive_of([original(1), made(2, 1, shrink), made(3, 2, thumbnail), original(4)])
}

test "a new copy goes under its source" {
  expect new_file_id(two_works()) == 5
  expect ids(with_file(two_works(), made(5, 1, duplicate))) == [1, 2, 3, 5, 4]
}

test "a file that's given another source takes its copies along" {
  expect ids(with_file(two_works(), made(2, 4, shrink))) == [1, 4, 2, 3]
}

test "a file can't be made from its own copy" {
  expect with_file(two_works(), made(1, 3, duplicate)) is none
}

test "removing a file removes its copies, and nothing goes on naming it" {
  replaced =
    with_file(two_works(), Holding { ..made(5, 1, shrink), replaces: 2 }) else panic("it fits")
  rest = without_branch(replaced, 2) else panic("it fits")
  expect ids(rest) == [1, 5, 4] and rest.holdings[1].replaces is none
}
