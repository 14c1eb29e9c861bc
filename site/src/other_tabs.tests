// A form or a question can stay open while another tab changes what it's about.
import test_tabs { css }
import ./steps { add_copy, go_to, names, open_page, retouched, select, set_hand_work, status }

with test_tabs

test "renaming a file doesn't erase hand work that another tab has recorded since" {
  set_time_limit(60s)
  (first, second) = (open_page(), open_page())
  select(first, 3)
  first.click("Edit this file")
  first.type("Name", "Trimmed pages")
  set_hand_work(second, 3, retouched)
  first.click("Save")
  expect status(second, 3) == "Irreplaceable"
  expect first.has_text(css("dialog .alert"), "Another tab has changed this")
  expect first.value("Name") == "Trimmed pages"
}

test "renaming a conversion doesn't switch it on again after another tab has switched it off" {
  set_time_limit(60s)
  (first, second) = (open_page(), open_page())
  for tab in [first, second] { go_to(tab, "Conversions") }
  first.click("Edit Move DjVu to PDF")
  first.type("Conversion’s name", "DjVu to PDF")
  second.click("Move DjVu to PDF is available")
  first.click("Save")
  go_to(second, "Outline")
  expect status(second, 10) == "Can’t be remade"
  expect first.has_text(css("dialog .alert"), "Another tab has changed this")
}

test "removing a file doesn't take a copy that another tab added after the question was asked" {
  set_time_limit(60s)
  (first, second) = (open_page(), open_page())
  select(first, 18)
  first.click("Remove this file")
  add_copy(second, 18, "Second copy", "Verified copy")
  first.click("Remove")
  expect names(second).has("Second copy")
  expect first.has_text(css(".toasts"), "Another tab has changed the collection")
}
