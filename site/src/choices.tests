// A form saves what the officer chose, or nothing, though a removed record's id is given out again.
import test_tabs { BrowserTab, css }
import ./steps {
  add_conversion, add_copy, add_place, go_to, inspected, mark, names, open_page, select,
}

with test_tabs

const chart = 13
const tide_tables = 16
const newest = 19

fn begin_copy(tab: BrowserTab, source: Int, name: Str, conversion: Str) {
  select(tab, source)
  tab.click("Add a copy")
  tab.type("Name", name)
  tab.type("By the conversion", conversion)
}

fn is_refused(tab: BrowserTab) -> Bool {
  tab.texts(css("dialog .alert")).any(it => it.contains("has been removed"))
}

test "a copy isn't saved under a file that was added in place of its source" {
  set_time_limit(60s)
  (first, second) = (open_page(), open_page())
  add_copy(first, chart, "Staging", "Verified copy")
  begin_copy(first, newest, "Chart backup", "Verified copy")
  select(second, newest)
  second.click("Remove this file")
  second.click("Remove")
  add_copy(second, tide_tables, "Tide staging", "Verified copy")
  first.click("Save")
  expect is_refused(first) and names(second).size == 19 and first.value("Name") == "Chart backup"
  first.type("Made from", "Chart of the Sound, 1788")
  first.click("Save")
  expect inspected(first, "h2") == ["Chart backup"]
  expect inspected(first, ".provenance button") == ["Chart of the Sound, 1788"]
}

fn with_a_copy_begun() -> (BrowserTab, BrowserTab) {
  (first, second) = (open_page(), open_page())
  add_place(second, "Annex")
  begin_copy(first, chart, "Small chart", "Encode as WebP")
  first.type("Place", "Annex")
  (first, second)
}

test "nor by a conversion that was added in place of its own" {
  set_time_limit(60s)
  (first, second) = with_a_copy_begun()
  go_to(second, "Conversions")
  second.click("Remove Encode as WebP")
  add_conversion(second, "Mirror", [])
  first.click("Save")
  expect is_refused(first) and names(second).size == 18
}

test "nor in a place that was added in place of its own" {
  set_time_limit(60s)
  (first, second) = with_a_copy_begun()
  second.click("Remove Annex")
  add_place(second, "Cellar")
  first.click("Save")
  expect is_refused(first) and names(first).size == 18
}

test "a change to something else doesn't stop it" {
  set_time_limit(60s)
  (first, second) = with_a_copy_begun()
  go_to(second, "Outline")
  mark(second, 8, "Damaged")
  first.click("Save")
  expect inspected(first, ".provenance button") == ["Chart of the Sound, 1788"]
  expect first.has_text(css(".inspector .provenance"), "Encode as WebP")
  expect inspected(first, ".whereabouts") == ["Annex"]
}
