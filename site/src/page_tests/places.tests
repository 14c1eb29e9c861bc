// Recording where each file is kept.
import test_tabs { BrowserTab, css }
import ../test_kit/readings { inspected, jobs, not_recorded, place_of, statuses }
import ../test_kit/sample_ids {
  cropped_pages, e_book, first_added, gazette, page_images, reading_copy, second_added, third_added,
  vault_copy, web_images,
}
import ../test_kit/steps {
  add_copy, add_place, go_to, mark, no_place, open, open_page, put_in, reopen_from_download, select,
}

with test_tabs

// The sample, as the page downloaded it before there were places.
const no_places: [u8] = embed "golden/no_places.json"

fn files_in(tab: BrowserTab, place: Str) -> List<Int> {
  List.filled_by(18, at => at + 1).filter(id => place_of(tab, id) == place)
}

test "each row shows its file's place, and so does the inspector" {
  tab = open_page()
  expect files_in(tab, "Main store") == [1, 3, 7, 11, 12, 14, 17]
  expect files_in(tab, "Tape vault") == [2, 13, 16]
  expect files_in(tab, "Web server") == [4, 5, 6, 8, 10, 15, 18]
  expect inspected(tab, ".whereabouts") == ["Web server"]
  select(tab, gazette)
  expect place_of(tab, gazette) == not_recorded and inspected(tab, ".whereabouts") == [not_recorded]
}

test "a new file starts with no place, and the form sets one or takes it off" {
  set_time_limit(60s)
  tab = open_page()
  add_copy(tab, reading_copy, "Second copy", "Verified copy")
  expect place_of(tab, first_added) == not_recorded
  put_in(tab, page_images, "Tape vault")
  expect [page_images, reading_copy, first_added].map(id => place_of(tab, id))
    == ["Tape vault", "Web server", not_recorded]
  put_in(tab, page_images, no_place)
  expect place_of(tab, page_images) == not_recorded
}

test "a place's new name shows in the rows, and outlasts a reload and a download" {
  set_time_limit(60s)
  tab = open_page()
  go_to(tab, "Places")
  tab.click("Edit Tape vault")
  tab.type("Place’s name", "Deep store")
  tab.click("Save")
  go_to(tab, "Outline")
  expect place_of(tab, vault_copy) == "Deep store"
  tab.reload()
  expect place_of(tab, vault_copy) == "Deep store"
  reopen_from_download(tab)
  expect place_of(tab, vault_copy) == "Deep store"
}

test "an older download opens with no places, and a branch is placed as one change" {
  set_time_limit(60s)
  tab = open_page()
  statuses_before = statuses(tab)
  go_to(tab, "Plan")
  jobs_before = jobs(tab)
  open(tab, no_places.utf8_lossy())
  tab.click("Replace")
  expect statuses(tab) == statuses_before and files_in(tab, not_recorded).size == 18
  go_to(tab, "Plan")
  expect jobs(tab) == jobs_before
  go_to(tab, "Places")
  expect tab.is_visible("There are no places yet.")
  expect tab.texts(css(".unplaced")) == ["14 intact files have no place."]

  add_place(tab, "Annex")
  add_place(tab, "Shelf")
  put_in(tab, e_book, "Shelf")
  put_in(tab, cropped_pages, "Annex", with_descendants: true)
  expect files_in(tab, "Annex") == [3, 4, 5, 6, 7] and files_in(tab, "Shelf") == [8]
  tab.click("Undo")
  expect files_in(tab, "Annex").is_empty() and files_in(tab, "Shelf") == [8]
}

test "Record as done puts the new copy in the chosen place, and a working file in none" {
  set_time_limit(60s)
  tab = open_page()
  mark(tab, web_images, "Not kept")
  go_to(tab, "Plan")
  tab.click("Record as done: Reading room edition")
  tab.type("Place for new copies", "Tape vault")
  tab.click("Record as done: Thumbnails")
  go_to(tab, "Outline")
  expect [first_added, second_added, third_added].map(id => place_of(tab, id))
    == [not_recorded, not_recorded, "Tape vault"]
}
