// Removing a file, with its whole branch or by itself.
import test_tabs { BrowserTab, css, wait }
import ../rules/opening { read_archive }
import ../test_kit/readings {
  download_collection, inspected, names, place_of, route, saved, status, statuses,
}
import ../test_kit/sample_ids {
  catalog_image, chart, cropped_pages, e_book, first_added, herbal, proofread_text, restored_chart,
  second_added, third_added, tide_tables, vault_copy, web_images,
}
import ../test_kit/steps {
  add_copy, ask_to_remove, go_to, mark, open_page, press_on, put_in, select,
}

with test_tabs

const just_this_file = "Remove just this file"

fn remove_just(tab: BrowserTab, id: Int) {
  ask_to_remove(tab, id)
  tab.click(just_this_file)
}

fn copies_of(tab: BrowserTab, id: Int) -> List<Text> {
  archive = read_archive(saved(tab)) else panic("it's been saved")
  archive.holdings.filter(it => it.source() == id).map(it => it.name)
}

test "removing a file asks first, takes its copies, and can be undone" {
  tab = open_page()
  ask_to_remove(tab, web_images)
  expect tab.has_text(css("dialog"), "the 2 copies descended from it")
  tab.click("Cancel")
  expect names(tab).size == 18
  tab.click("Remove this file")
  tab.click("Remove")
  expect names(tab)[..4]
    == ["Ashcombe Herbal, 1597", "Vault copy", "Cropped pages", "Proofread text"]
  expect inspected(tab, "h2") == ["Cropped pages"]
  tab.click("Undo")
  expect names(tab).size == 18
}

test "a staging copy goes, and its copy moves up with its place and its own copy" {
  set_time_limit(60s)
  (staging, web_chart, small_chart) = (first_added, second_added, third_added)
  tab = open_page()
  add_copy(tab, chart, "Staging", "Verified copy")
  add_copy(tab, staging, "Web chart", "Shrink for the web")
  put_in(tab, web_chart, "Web server")
  add_copy(tab, web_chart, "Small chart", "Make thumbnails")
  mark(tab, staging, "Not kept")
  ask_to_remove(tab, staging)
  expect tab.texts(css("dialog p")) == [
    "This also removes the 2 copies descended from it. If only this file is gone, mark it “Not kept” instead.",
    "Or remove just this file, which moves its 1 direct copy up under “Chart of the Sound, 1788”.",
  ]

  tab.click(just_this_file)
  expect tab.has_text(
    css(".toasts"),
    "Removed “Staging”, and moved its 1 direct copy up under “Chart of the Sound, 1788”.",
  )

  expect tab.has_text(css(".summary"), "20 files") and not names(tab).has("Staging")
  expect inspected(tab, "h2") == ["Chart of the Sound, 1788"]
  expect copies_of(tab, chart) == ["Restored chart", "Web chart"]
  expect place_of(tab, web_chart) == "Web server" and copies_of(tab, web_chart) == ["Small chart"]
  expect status(tab, web_chart) == "Replaceable" and status(tab, small_chart) == "Replaceable"
}

test "a removed file's copies take its position in their own order, and keep it after a reload" {
  set_time_limit(60s)
  tab = open_page()
  for name in ["A", "B"] { add_copy(tab, tide_tables, name, "Verified copy") }
  for name in ["A1", "A2"] { add_copy(tab, first_added, name, "Verified copy") }
  remove_just(tab, first_added)
  rows: List<Text> = ["Tide Tables, 2004", "Page images", "Reading copy", "A1", "A2", "B"]
  expect names(tab)[15..] == rows
  tab.reload()
  expect names(tab)[15..] == rows
  expect copies_of(tab, tide_tables) == ["Page images", "A1", "A2", "B"]
}

fn with_less_required() -> BrowserTab {
  tab = open_page()
  select(tab, web_images)
  tab.type("Required resolution", "72 ppi")
  tab
}

test "removing just one file leaves the others' records and statuses as they were" {
  set_time_limit(60s)
  tab = with_less_required()
  var expected = statuses(tab)
  _ = expected.remove(cropped_pages - 1)
  remove_just(tab, cropped_pages)
  expect tab.has_text(css(".toasts"), "its 2 direct copies up under “Ashcombe Herbal, 1597”")
  expect tab.has_text(css(".summary"), "17 files") and statuses(tab) == expected
  expect copies_of(tab, herbal) == ["Vault copy", "Web images", "Proofread text"]
  expect copies_of(tab, web_images) == ["Thumbnails", "Exhibition master"]
  expect copies_of(tab, proofread_text) == ["E-book"]

  select(tab, web_images)
  expect inspected(tab, ".segmented [aria-pressed=true]") == ["Damaged"]
  expect place_of(tab, web_images) == "Web server"
  expect inspected(tab, "select option:checked").has("72 ppi")
  expect inspected(tab, "[data-quality=color] small") == ["Down from 48-bit color at Web images"]
  select(tab, proofread_text)
  expect inspected(tab, ".corrections .holds") == ["Black-letter type proofread by volunteers"]
}

test "removing just one file is one step to undo, and one to redo" {
  set_time_limit(60s)
  tab = with_less_required()
  before = download_collection(tab)
  remove_just(tab, cropped_pages)
  after = download_collection(tab)
  tab.click("Undo")
  expect download_collection(tab) == before and before != after
  tab.click("Redo")
  ask_to_remove(tab, web_images)
  tab.press("ctrl+z")
  tab.click("Cancel")
  expect download_collection(tab) == after
}

test "a removed file is no longer a source" {
  set_time_limit(60s)
  (staging, spare) = (first_added, second_added)
  tab = open_page()
  add_copy(tab, catalog_image, "Staging", "Verified copy")
  add_copy(tab, staging, "Spare", "Verified copy")
  for id in [catalog_image, spare] {
    mark(tab, id, "Damaged")
    expect status(tab, id) == "To remake" and route(tab, id) == "Staging > Verified copy"
  }

  remove_just(tab, staging)
  expect copies_of(tab, catalog_image) == ["Spare"]
  expect status(tab, catalog_image) == "Can’t be remade" and status(tab, spare) == "Can’t be remade"
  for screen in ["Plan", "Places"] {
    go_to(tab, screen)
    expect not tab.has_text(css(".screen"), "Staging")
  }
}

test "a file stays replaced when the backup that it was remade from is removed" {
  set_time_limit(60s)
  (backup, remade) = (first_added, second_added)
  tab = open_page()
  add_copy(tab, catalog_image, "Backup", "Verified copy")
  mark(tab, catalog_image, "Damaged")
  press_on(tab, "Plan", "Record as done: Catalog image")
  remove_just(tab, backup)
  expect copies_of(tab, catalog_image) == ["Catalog image (remade)"]
  expect status(tab, remade) == "Irreplaceable" and status(tab, catalog_image) == "Replaced"
}

test "only a copy with copies can be removed by itself, and its question can cancel or take them all" {
  set_time_limit(60s)
  tab = open_page()
  before = download_collection(tab)
  for id in [herbal, e_book, cropped_pages] {
    ask_to_remove(tab, id)
    expect tab.is_visible(just_this_file) == (id == cropped_pages) and tab.is_focused("Cancel")
    tab.click("Cancel")
  }

  ask_to_remove(tab, cropped_pages)
  tab.press("escape")
  expect download_collection(tab) == before and tab.is_disabled("Undo")
  ask_to_remove(tab, cropped_pages)
  tab.click("Remove")
  expect tab.has_text(css(".summary"), "12 files")
}

test "a file stays if its copies would seem to be what they aren't, and the page says why" {
  set_time_limit(60s)
  tab = open_page()
  add_copy(tab, vault_copy, "Spare", "Verified copy")
  before = download_collection(tab)
  for (id, name, why) in [
    (
      web_images,
      "Web images",
      "“Exhibition master” would seem to hold 600 ppi, though it really holds 150 ppi",
    ),
    (
      restored_chart,
      "Restored chart",
      "“Catalog image” would no longer show that it carries the hand corrections made in Restored chart",
    ),
    (vault_copy, "Vault copy", "“Spare” would seem to be in TIFF, though it’s in JPEG 2000"),
  ] {
    remove_just(tab, id)
    expect tab.has_text(
      css(".toasts"),
      "“{name}” can’t be removed by itself. Without that step in its line, {why}.",
    )

    expect inspected(tab, "h2") == [name]
  }

  wait(20s)
  expect download_collection(tab) == before and status(tab, catalog_image) == "Irreplaceable"
  tab.click("Undo")
  expect names(tab).size == 18
}
