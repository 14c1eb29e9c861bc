import test_tabs { css }
import ../test_kit/readings { inspected, jobs, status }
import ../test_kit/sample_ids { reading_room_edition }
import ../test_kit/steps { go_to, open_page, press_on, select }

with test_tabs

test "each format's files are counted, apart from those that weren't kept" {
  tab = open_page()
  go_to(tab, "Formats")
  expect tab.texts(css("tbody td:nth-child(1) b"))
    == ["TIFF", "JPEG 2000", "JPEG", "PDF", "DjVu", "ALTO", "EPUB", "WebP"]
  expect tab.texts(css("tbody td:nth-child(2)")) == ["7", "1", "4", "2", "1", "1", "1", "0"]
  expect tab.texts(css("[data-format]")) == ["1 can’t be remade", "2 to remake", "1 to remake"]
}

test "marking a format obsolete plans a move to its successor, from the best sources" {
  tab = open_page()
  go_to(tab, "Formats")
  tab.click("JPEG is obsolete")
  tab.click("4 to remake")
  expect jobs(tab) == [
    "Reading room edition: Reading room edition > Move DjVu to PDF",
    "Browsing images: Browsing images > Encode as WebP",
    "Catalog image: Catalog image > Encode as WebP",
    "Web images: Ashcombe Herbal, 1597 > Encode as WebP",
    "Thumbnails: Ashcombe Herbal, 1597 > Encode as WebP",
  ]
}

test "a file in an unreadable format can't be moved out of it" {
  tab = open_page()
  press_on(tab, "Formats", "DjVu is unreadable")
  expect status(tab, reading_room_edition) == "Can’t be remade"
}

test "a successor that nothing leads to is named as the obstacle" {
  tab = open_page()
  go_to(tab, "Formats")
  tab.type("Successor of DjVu", "EPUB")
  go_to(tab, "Outline")
  select(tab, reading_room_edition)
  expect inspected(tab, ".obstacles p")
    == ["No available conversions lead from a surviving file of this work to EPUB."]
}

test "a format needs a name of its own, and can be removed until something uses it" {
  tab = open_page()
  go_to(tab, "Formats")
  tab.click("Add a format")
  tab.type("Format’s name", "tiff")
  tab.click("Save")
  expect tab.texts(css("dialog .alert")) == ["That name is taken."]
  tab.type("Format’s name", "PNG")
  tab.click("Save")
  tab.type("Successor of TIFF", "PNG")
  tab.click("Remove PNG")
  expect tab.value("Successor of TIFF") == ""
  tab.click("Remove WebP")
  expect tab.has_text(css(".toasts"), "WebP can’t be removed") and tab.count(css("tbody b")) == 8
}

test "renaming a format keeps its standing" {
  tab = open_page()
  go_to(tab, "Formats")
  tab.click("Edit DjVu")
  tab.type("Format’s name", "DjVu 3")
  tab.click("Save")
  expect tab.attribute("DjVu 3 is obsolete", "aria-pressed") == "true"
}

test "when the masters' own format is obsolete, those that rest on it are moved first" {
  tab = open_page()
  go_to(tab, "Formats")
  tab.click("TIFF is obsolete")
  go_to(tab, "Plan")
  expect jobs(tab) == [
    "Preservation master: Preservation master > Pack without loss",
    "Chart of the Sound, 1788: Chart of the Sound, 1788 > Pack without loss",
    "Reading room edition: Reading room edition > Move DjVu to PDF",
    "Page images: Page images > Pack without loss",
    "Ashcombe Herbal, 1597: Vault copy > Verified copy",
    "Exhibition master: Vault copy > Verified copy",
    "Cropped pages: Vault copy > Verified copy",
    "Web images: Vault copy > Shrink for the web",
    "Thumbnails: The file from step 8 > Make thumbnails",
  ]
}
