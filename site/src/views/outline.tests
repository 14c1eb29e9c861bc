import test_tabs { BrowserTab, css }
import ../test_kit/readings { in_file, inspected, names, readings, status }
import ../test_kit/sample_ids {
  catalog_image, exhibition_master, gazette, herbal, reading_copy, thumbnails, vault_copy,
  web_images,
}
import ../test_kit/steps { begin_edit, go_to, open_page, select }

with test_tabs

// Counts the pips of a row that are held, added, lost here, lost earlier and only seem held.
fn pips(tab: BrowserTab, id: Int) -> List<Int> {
  ["held", "added", "lost_here", "lost_earlier", "padded"].map(
    kind => tab.count(in_file(id, "[data-pip={kind}]"))
  )
}

test "each row shows what its file really holds, and where the rest went" {
  tab = open_page()
  expect readings(tab, herbal) == "600 ppi, 48-bit, Lossless, Full, None, None"
  expect pips(tab, herbal) == [15, 0, 0, 0, 0]
  expect readings(tab, thumbnails) == "72 ppi, 24-bit, Coarse, Cropped, None, None"
  expect pips(tab, thumbnails) == [6, 0, 3, 6, 0]
  expect readings(tab, exhibition_master) == "150 ppi, 24-bit, Lossy, Page, None, None"
  expect pips(tab, exhibition_master) == [9, 0, 0, 1, 5]
  expect readings(tab, reading_copy) == "300 ppi, 24-bit, Lossy, Page, Machine, None"
  expect pips(tab, reading_copy) == [10, 1, 2, 4, 0]
}

test "the two upscaled masters are flagged, and the true ones aren't" {
  tab = open_page()
  expect tab.texts(css(".file:has(.caution) .name")) == ["Exhibition master", "Preservation master"]
  expect tab.texts(in_file(vault_copy, ".tag")) == ["Master"]
}

test "each row says whether its file could be made again" {
  tab = open_page()
  with_status = List.filled_by(18, at => (at + 1, status(tab, at + 1)))
  expect with_status.filter(it => it.1 != "Replaceable") == [
    (4, "To remake"), (5, "To remake"), (7, "Irreplaceable"), (9, "Not kept"), (10, "To remake"),
    (13, "Irreplaceable"), (14, "Can’t be remade"), (15, "Irreplaceable"), (16, "Irreplaceable"),
    (17, "Irreplaceable"),
  ]
}

test "copies are nested under their sources" {
  tab = open_page()
  expect names(tab).size == 18
  expect tab.texts(css("[aria-level=\"4\"] .name")) == ["Thumbnails", "Exhibition master", "E-book"]
}

test "a file that's dragged under another inherits that one's losses" {
  tab = open_page()
  tab.drag(in_file(exhibition_master, ".name"), in_file(thumbnails, ".name"))
  expect tab.has_text(
    css(".toasts"),
    "“Exhibition master” is now recorded as made from “Thumbnails”.",
  )
  expect readings(tab, exhibition_master) == "72 ppi, 24-bit, Coarse, Cropped, None, None"
  tab.click("Undo")
  expect readings(tab, exhibition_master) == "150 ppi, 24-bit, Lossy, Page, None, None"
}

test "a move that its conversion couldn't have made asks how, and can be dropped" {
  tab = open_page()
  tab.drag(in_file(exhibition_master, ".name"), in_file(vault_copy, ".name"))
  expect tab.value("Made from") == "2" and tab.value("By the conversion") == ""
  tab.click("Cancel")
  expect tab.is_disabled("Undo")
  tab.drag(in_file(exhibition_master, ".name"), in_file(vault_copy, ".name"))
  tab.type("By the conversion", "Unpack to TIFF")
  tab.click("Save")
  expect tab.texts(in_file(exhibition_master, ".tag")) == ["Master"]
}

test "the keys put copies in order, and that changes no source" {
  tab = open_page()
  select(tab, exhibition_master)
  tab.press("alt+shift+up")
  expect names(tab)[3..6] == ["Web images", "Exhibition master", "Thumbnails"]
  expect inspected(tab, ".provenance button") == ["Web images"]
}

test "an edit that leaves a later copy's record in doubt says so" {
  tab = open_page()
  begin_edit(tab, web_images)
  tab.type("By the conversion", "Pack without loss")
  tab.click("Save")
  select(tab, thumbnails)
  expect inspected(tab, "p.caution")
    == ["Check this record. Its conversion doesn’t read its source’s format."]
}

test "a closed branch stays closed, until a file in it is asked for" {
  tab = open_page()
  select(tab, gazette)
  tab.press("left")
  go_to(tab, "Plan")
  go_to(tab, "Outline")
  expect names(tab).size == 15
  go_to(tab, "Plan")
  tab.click(css("h4 button", text: "Reading room edition"))
  expect names(tab).has("Reading room edition")
}

test "rows show which copies carry hand corrections, and which have lost them" {
  tab = open_page()
  expect tab.texts(css(".file:has(.inherited) .name")) == ["E-book", "Catalog image"]
  begin_edit(tab, catalog_image)
  tab.type("By the conversion", "Recognize text")
  tab.click("Save")
  expect tab.texts(in_file(catalog_image, ".tag")) == ["Corrections lost"]
  expect inspected(tab, ".corrections small")
    == ["Lost the hand corrections made in Restored chart at Catalog image"]
}

test "a false master stops being counted once it's no longer kept" {
  tab = open_page()
  tab.click(css(".inspector .segmented button", text: "Not kept"))
  expect tab.texts(css(".summary .padded")) == ["1 false master"]
}

test "a line passes a row only where an ancestor has a later copy" {
  tab = open_page()
  passing = [1, 2, 3, 4, 5, 6, 7, 8].map(id => tab.count(in_file(id, ".rail:not(.elbow)")))
  expect passing == [0, 1, 0, 1, 2, 1, 0, 0]
  expect tab.count(css(".elbow")) == 14
}
