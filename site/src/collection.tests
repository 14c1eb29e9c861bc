import test_tabs { BrowserTab, css, role, wait }
import ./rules/opening { read_archive }
import ./steps { choose, mark, names, open_page, status }

with test_tabs

test "damage to one file changes what can be said of the others" {
  tab = open_page()
  mark(tab, 1, "Damaged")
  expect status(tab, 1) == "To remake" and status(tab, 2) == "Irreplaceable"
  mark(tab, 2, "Not kept")
  expect status(tab, 1) == "Can’t be remade" and status(tab, 3) == "Irreplaceable"
}

test "a change is one step to undo, however often it's pressed, and outlasts a reload" {
  tab = open_page()
  expect tab.is_disabled("Undo")
  mark(tab, 8, "Damaged")
  mark(tab, 8, "Damaged")
  tab.click("Undo")
  expect status(tab, 8) == "Replaceable" and tab.is_disabled("Undo")
  tab.click("Redo")
  tab.reload()
  expect status(tab, 8) == "To remake"
}

test "two tabs keep each other's changes, and neither can undo the other's" {
  (first, second) = (open_page(), open_page())
  mark(first, 8, "Damaged")
  mark(second, 3, "Damaged")
  expect status(first, 3) == "To remake" and status(second, 8) == "To remake"
  expect first.is_disabled("Undo")
}

test "a save that this tab hasn't heard of isn't overwritten" {
  tab = open_page()
  mark(tab, 8, "Damaged")
  theirs = (tab.stored(:local, "collection") else "").replace("E-book", "Their e-book")
  tab.store(:local, "collection", theirs, is_heard: false)
  mark(tab, 3, "Damaged")
  expect tab.has_text(css(".toast"), "wasn’t made")
  tab.reload()
  expect names(tab).has("Their e-book") and status(tab, 3) == "Replaceable"
}

test "Undo doesn't overwrite a save that this tab hasn't heard of" {
  tab = open_page()
  mark(tab, 8, "Damaged")
  theirs = (tab.stored(:local, "collection") else "").replace("E-book", "Their e-book")
  tab.store(:local, "collection", theirs, is_heard: false)
  tab.click("Undo")
  expect tab.stored(:local, "collection") == theirs
  expect names(tab).has("Their e-book") and tab.is_disabled("Undo") and tab.is_disabled("Redo")
}

fn warns_of_failed_save(tab: BrowserTab) -> Bool {
  tab.texts(role(:alert)).any(it => it.contains("couldn’t be saved"))
}

test "a save that fails is reported, and leaves the last good one to be opened" {
  tab = open_page()
  mark(tab, 8, "Damaged")
  expect not warns_of_failed_save(tab)
  tab.set_storage_full(true)
  mark(tab, 3, "Damaged")
  expect warns_of_failed_save(tab) and status(tab, 3) == "To remake"
  tab.reload()
  expect status(tab, 8) == "To remake" and status(tab, 3) == "Replaceable"
}

test "changes that couldn't be saved can be undone, and the next good save has the rest" {
  tab = open_page()
  tab.set_storage_full(true)
  mark(tab, 3, "Damaged")
  mark(tab, 2, "Damaged")
  tab.click("Undo")
  expect warns_of_failed_save(tab) and status(tab, 2) == "Replaceable"
  tab.set_storage_full(false)
  mark(tab, 8, "Damaged")
  expect not warns_of_failed_save(tab)
  tab.reload()
  expect [2, 3, 8].map(id => status(tab, id)) == ["Replaceable", "To remake", "To remake"]
}

test "a change that couldn't be saved is in the download, and the warning can't be put away" {
  tab = open_page()
  tab.set_storage_full(true)
  mark(tab, 8, "Damaged")
  choose(tab, "Download the collection")
  expect read_archive(tab.downloads()[0].text())?.find(8)?.condition == :damaged
  mark(tab, 3, "Damaged")
  wait(10m)
  expect warns_of_failed_save(tab) and tab.count("Dismiss") == 0
}

test "a tab whose save failed doesn't erase what another has saved since" {
  (first, second) = (open_page(), open_page())
  first.set_storage_full(true)
  mark(first, 8, "Damaged")
  first.set_storage_full(false)
  mark(second, 3, "Damaged")
  mark(first, 2, "Damaged")
  expect warns_of_failed_save(first)
  second.reload()
  expect [2, 3, 8].map(id => status(second, id)) == ["Replaceable", "To remake", "Replaceable"]
}

test "a saved collection that can't be read is reported" {
  tab = open_page()
  tab.store(:local, "collection", "\{")
  tab.reload()
  expect tab.has_text(css(".alert"), "couldn’t be read") and names(tab).size == 18
}

test "a saved collection that can't be read is set aside by the next save, and not erased" {
  tab = open_page()
  tab.store(:local, "collection", "\{")
  tab.reload()
  mark(tab, 8, "Damaged")
  expect tab.stored(:local, "collection.unread") == "\{" and tab.count(css(".alert")) == 0
}
