import test_tabs { css, role }
import ./steps { mark, names, open_page, status }

with test_tabs

test "damage to one file changes what can be said of the others" {
  tab = open_page()
  mark(tab, 1, "Damaged")
  expect status(tab, 1) == "To remake" and status(tab, 2) == "Irreplaceable"
  mark(tab, 2, "Not kept")
  expect status(tab, 1) == "Can’t be remade" and status(tab, 3) == "Irreplaceable"
}

test "a change is one step to undo, however often it's pressed, and outlasts a reload" {
  tab = open_page()
  expect tab.is_disabled("Undo")
  mark(tab, 8, "Damaged")
  mark(tab, 8, "Damaged")
  tab.click("Undo")
  expect status(tab, 8) == "Replaceable" and tab.is_disabled("Undo")
  tab.click("Redo")
  tab.reload()
  expect status(tab, 8) == "To remake"
}

test "two tabs keep each other's changes, and neither can undo the other's" {
  (first, second) = (open_page(), open_page())
  mark(first, 8, "Damaged")
  mark(second, 3, "Damaged")
  expect status(first, 3) == "To remake" and status(second, 8) == "To remake"
  expect first.is_disabled("Undo")
}

test "a save that this tab hasn't heard of isn't overwritten" {
  tab = open_page()
  mark(tab, 8, "Damaged")
  theirs = (tab.stored(:local, "collection") else "").replace("E-book", "Their e-book")
  tab.store(:local, "collection", theirs, is_heard: false)
  mark(tab, 3, "Damaged")
  expect tab.has_text(css(".toast"), "wasn’t made")
  tab.reload()
  expect names(tab).has("Their e-book") and status(tab, 3) == "Replaceable"
}

test "a saved collection that can't be read is reported" {
  tab = open_page()
  tab.store(:local, "collection", "\{")
  tab.reload()
  expect tab.has_text(css(".alert"), "couldn’t be read") and names(tab).size == 18
}
