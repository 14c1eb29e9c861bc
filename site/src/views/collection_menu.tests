import json
import test_tabs { BrowserTab, css }
import ../sample
import ../test_kit/readings { download_collection, names, status }
import ../test_kit/sample_ids { e_book }
import ../test_kit/steps { choose, go_to, mark, open, open_page }

with test_tabs

test "a downloaded collection opens again as it was" {
  tab = open_page()
  mark(tab, e_book, "Damaged")
  downloaded = download_collection(tab)
  choose(tab, "Load the sample")
  tab.click("Replace")
  expect status(tab, e_book) == "Replaceable"
  open(tab, downloaded)
  expect tab.has_text(css("dialog"), "18 files")
  tab.click("Replace")
  expect status(tab, e_book) == "To remake"
}

test "a file in which a copy descends from itself is refused" {
  tab = open_page()
  open(tab, download_collection(tab).replace(`"source": 3`, `"source": 5`))
  expect tab.has_text(css(".toasts"), "nothing has changed") and tab.is_disabled("Undo")
}

test "with no files, each screen says so, and Undo brings them back" {
  tab = open_page()
  choose(tab, "Start with no files")
  tab.click("Cancel")
  expect names(tab).size == 18
  choose(tab, "Start with no files")
  tab.click("Replace")
  expect tab.is_visible("No files yet") and tab.texts(css(".summary > span")) == ["0 files"]
  go_to(tab, "Plan")
  expect tab.has_text(css(".nothing"), "nothing to remake") and tab.count(css(".count")) == 0
  go_to(tab, "Conversions")
  expect tab.count(css(".conversion")) == 14
  tab.click("Undo")
  expect tab.texts(css(".count")) == ["4"]
}

test "a collection that has used the highest ids says that nothing more can be added" {
  set_time_limit(60s)
  tab = open_page()
  open(
    tab,
    json.encode(sample.collection())
      .replace(`"id":18`, `"id":1000000000`)
      .replace(`[14,{`, `[1000000000,{`)
      .replace(`"formats":[`, `"formats":[[1000000000,{"name":"PNG"}],`),
  )
  tab.click("Replace")
  tab.click("Add a copy")
  tab.type("Name", "New")
  tab.type("By the conversion", "Verified copy")
  expect_no_room(tab)
  go_to(tab, "Conversions")
  tab.click("Add a conversion")
  tab.type("Conversion’s name", "New")
  expect_no_room(tab)
  go_to(tab, "Formats")
  tab.click("Add a format")
  tab.type("Format’s name", "New")
  expect_no_room(tab)
  go_to(tab, "Plan")
  tab.click("Record as done: Web images")
  expect tab.has_text(css(".toasts"), "wasn’t made") and tab.count(css(".job")) == 3
}

fn expect_no_room(tab: BrowserTab) {
  tab.click("Save")
  expect tab.has_text(css("dialog .alert"), "highest id")
  tab.click("Cancel")
}
