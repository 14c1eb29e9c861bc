import test_tabs { css }
import ./test_kit/readings { inspected, status }
import ./test_kit/sample_ids { e_book }
import ./test_kit/steps { go_to, mark, open_page }

with test_tabs

test "the keys undo and redo, but not from inside a form" {
  tab = open_page()
  mark(tab, e_book, "Damaged")
  tab.press("ctrl+z")
  expect status(tab, e_book) == "Replaceable"
  tab.press("ctrl+shift+z")
  tab.click("Edit this file")
  tab.press_in("Cancel", "ctrl+z")
  tab.click("Cancel")
  expect status(tab, e_book) == "To remake"
}

test "a file is found by name from any screen" {
  tab = open_page()
  go_to(tab, "Formats")
  tab.press("ctrl+k")
  tab.type(css("dialog input"), "catalog")
  tab.press("enter")
  expect inspected(tab, "h2") == ["Catalog image"]
}

test "the help opens and closes" {
  tab = open_page()
  tab.press("?")
  expect tab.is_visible("A loss is for good")
  expect tab.is_visible("Retouching paints over what was scanned")
  tab.click("Close")
  expect not tab.is_visible("A loss is for good")
}
