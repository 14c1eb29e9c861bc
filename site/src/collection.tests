import test_tabs { BrowserTab, css, role, wait }
import ./rules/opening { read_archive }
import ./test_kit/readings { download_collection, names, saved, status }
import ./test_kit/sample_ids { cropped_pages, e_book, herbal, vault_copy }
import ./test_kit/steps { mark, open_page, store }

with test_tabs

test "damage to one file changes what can be said of the others" {
  tab = open_page()
  mark(tab, herbal, "Damaged")
  expect status(tab, herbal) == "To remake" and status(tab, vault_copy) == "Irreplaceable"
  mark(tab, vault_copy, "Not kept")
  expect status(tab, herbal) == "Can’t be remade" and status(tab, cropped_pages) == "Irreplaceable"
}

test "a change is one step to undo, however often it's pressed, and outlasts a reload" {
  tab = open_page()
  expect tab.is_disabled("Undo")
  mark(tab, e_book, "Damaged")
  mark(tab, e_book, "Damaged")
  tab.click("Undo")
  expect status(tab, e_book) == "Replaceable" and tab.is_disabled("Undo")
  tab.click("Redo")
  tab.reload()
  expect status(tab, e_book) == "To remake"
}

test "two tabs keep each other's changes, and neither can undo the other's" {
  (first, second) = (open_page(), open_page())
  mark(first, e_book, "Damaged")
  mark(second, cropped_pages, "Damaged")
  expect status(first, cropped_pages) == "To remake" and status(second, e_book) == "To remake"
  expect first.is_disabled("Undo")
}

test "a save that this tab hasn't heard of isn't overwritten" {
  tab = open_page()
  mark(tab, e_book, "Damaged")
  theirs = saved(tab).replace("E-book", "Their e-book")
  store(tab, theirs, is_heard: false)
  mark(tab, cropped_pages, "Damaged")
  expect tab.has_text(css(".toast"), "wasn’t made")
  tab.reload()
  expect names(tab).has("Their e-book") and status(tab, cropped_pages) == "Replaceable"
}

test "Undo doesn't overwrite a save that this tab hasn't heard of" {
  tab = open_page()
  mark(tab, e_book, "Damaged")
  theirs = saved(tab).replace("E-book", "Their e-book")
  store(tab, theirs, is_heard: false)
  tab.click("Undo")
  expect saved(tab) == theirs
  expect names(tab).has("Their e-book") and tab.is_disabled("Undo") and tab.is_disabled("Redo")
}

fn warns_of_failed_save(tab: BrowserTab) -> Bool {
  tab.texts(role(:alert)).any(it => it.contains("couldn’t be saved"))
}

test "a save that fails is reported, and leaves the last good one to be opened" {
  tab = open_page()
  mark(tab, e_book, "Damaged")
  expect not warns_of_failed_save(tab)
  tab.set_storage_full(true)
  mark(tab, cropped_pages, "Damaged")
  expect warns_of_failed_save(tab) and status(tab, cropped_pages) == "To remake"
  tab.reload()
  expect status(tab, e_book) == "To remake" and status(tab, cropped_pages) == "Replaceable"
}

test "changes that couldn't be saved can be undone, and the next good save has the rest" {
  tab = open_page()
  tab.set_storage_full(true)
  mark(tab, cropped_pages, "Damaged")
  mark(tab, vault_copy, "Damaged")
  tab.click("Undo")
  expect warns_of_failed_save(tab) and status(tab, vault_copy) == "Replaceable"
  tab.set_storage_full(false)
  mark(tab, e_book, "Damaged")
  expect not warns_of_failed_save(tab)
  tab.reload()
  expect [vault_copy, cropped_pages, e_book].map(id => status(tab, id))
    == ["Replaceable", "To remake", "To remake"]
}

test "a change that couldn't be saved is in the download, and the warning can't be put away" {
  tab = open_page()
  tab.set_storage_full(true)
  mark(tab, e_book, "Damaged")
  expect read_archive(download_collection(tab))?.find(e_book)?.condition == :damaged
  mark(tab, cropped_pages, "Damaged")
  wait(10m)
  expect warns_of_failed_save(tab) and tab.count("Dismiss") == 0
}

test "a tab whose save failed doesn't erase what another has saved since" {
  (first, second) = (open_page(), open_page())
  first.set_storage_full(true)
  mark(first, e_book, "Damaged")
  first.set_storage_full(false)
  mark(second, cropped_pages, "Damaged")
  mark(first, vault_copy, "Damaged")
  expect warns_of_failed_save(first)
  second.reload()
  expect [vault_copy, cropped_pages, e_book].map(id => status(second, id))
    == ["Replaceable", "To remake", "Replaceable"]
}

test "a saved collection that can't be read is reported" {
  tab = open_page()
  store(tab, "\{")
  tab.reload()
  expect tab.has_text(css(".alert"), "couldn’t be read") and names(tab).size == 18
}

test "a saved collection that can't be read is set aside by the next save, and not erased" {
  tab = open_page()
  store(tab, "\{")
  tab.reload()
  mark(tab, e_book, "Damaged")
  expect tab.stored(:local, "collection.unread") == "\{" and tab.count(css(".alert")) == 0
}
