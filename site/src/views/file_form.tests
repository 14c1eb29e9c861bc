import test_tabs { BrowserTab, css }
import ../test_kit/readings { in_file, inspected, names, readings, status }
import ../test_kit/sample_ids {
  browsing_images, catalog_image, cropped_pages, e_book, exhibition_master, first_added, gazette,
  herbal, proofread_text, restored_chart, tide_tables, web_images,
}
import ../test_kit/steps { begin_copy, begin_edit, open_page, proofread, retouched, select }

with test_tabs

test "an original is added with what was captured" {
  tab = open_page()
  tab.click("Add an original")
  tab.type("Name", "  Parish map ")
  tab.type("Format", "TIFF")
  tab.type("Resolution", "300 ppi")
  tab.type("Color", "Grayscale")
  tab.click("Save")
  expect names(tab).last() == "Parish map" and inspected(tab, "h2") == ["Parish map"]
  expect readings(tab, first_added) == "300 ppi, Gray, Lossless, Page, None, None"
  expect inspected(tab, ".obstacles p") == ["No other file of this work is intact and readable."]
}

test "an original with no image has no color either" {
  tab = open_page()
  tab.click("Add an original")
  tab.type("Name", "Typescript")
  tab.type("Format", "EPUB")
  tab.type("Resolution", "No image")
  tab.type("Searchable text", "Publisher’s text")
  tab.click("Save")
  expect readings(tab, first_added) == "None, None, None, None, Original, None"
}

test "an original that's given an image is saved with the levels that its form shows" {
  tab = open_page()
  tab.click("Add an original")
  tab.type("Name", "Typescript")
  tab.type("Format", "PDF")
  tab.type("Resolution", "No image")
  tab.click("Save")
  tab.click("Edit this file")
  tab.type("Resolution", "600 ppi")
  expect ["Color", "Fine detail", "Margins"].map(it => tab.value(it)) == ["1", "1", "1"]
  tab.click("Save")
  expect readings(tab, first_added) == "600 ppi, B&W, Coarse, Cropped, None, None"
}

test "a half-filled form says what's missing, and Escape leaves no trace" {
  tab = open_page()
  tab.click("Add a copy")
  tab.type("Name", "  ")
  tab.click("Save")
  expect tab.texts(css("dialog .alert")) == ["Give the file a name."]
  tab.type("Name", "Poster")
  expect tab.texts(css("dialog .alert")) == ["Choose the conversion that made it."]
  tab.press("escape")
  expect names(tab).size == 18 and tab.is_disabled("Undo")
  tab.click("Add a copy")
  expect tab.value("Name") == "" and tab.count(css("dialog .alert")) == 0
}

test "the form warns of a false master before it's saved" {
  tab = open_page()
  select(tab, cropped_pages)
  tab.click("Add a copy")
  tab.type("By the conversion", "Verified copy")
  expect tab.texts(css(".preview .reading")).join(", ")
    == "600 ppi, 24-bit, Lossless, Page, None, None"
  expect tab.count(css(".preview p")) == 0
  tab.click("The library treats this as a master")
  expect tab.texts(css(".preview p")) == [
    "This would be a false master. It’s called a master, but its line has lost 48-bit color and full margins.",
  ]
}

test "a faithful copy saves hand corrections from being irreplaceable" {
  tab = open_page()
  begin_copy(tab, proofread_text, "Second copy", "Verified copy")
  tab.double_click("Save")
  expect names(tab).size == 19 and status(tab, proofread_text) == "Replaceable"
}

test "hand work is carried down, and an edit leaves a file's condition alone" {
  tab = open_page()
  begin_edit(tab, web_images)
  tab.click("The image was retouched")
  tab.type("What was done to the image", "Foxing removed")
  tab.click("Save")
  expect inspected(tab, ".tag") == ["Damaged", "By hand"]

  // The retouching now survives only in the upscaled copy, so the true master is no source.
  expect inspected(tab, ".steps .source button") == ["Exhibition master"]
  select(tab, exhibition_master)
  expect inspected(tab, ".corrections .holds") == ["Foxing removed"]
    and status(tab, exhibition_master) == "Irreplaceable"
}

test "a file can't be made from its own copies, or by a conversion that can't read its source" {
  tab = open_page()
  begin_edit(tab, web_images)
  offered = tab.texts(css("dialog option")).filter(it => it.contains("Ashcombe"))
  expect offered.map(it => Text(it.cut_text(" (").0))
    == ["Ashcombe Herbal, 1597", "Vault copy", "Cropped pages", "Proofread text", "E-book"]
  tab.type("Made from", "E-book (Ashcombe Herbal, 1597)")
  tab.click("Save")
  expect tab.texts(css("dialog .alert")) == ["Choose the conversion that made it."]
}

test "a conversion can be recorded on the way to adding a copy" {
  tab = open_page()
  select(tab, herbal)
  tab.click("Add a copy")
  tab.type("Name", "Gray proof")
  tab.click("New conversion…")
  tab.press("escape")
  expect tab.value("Name") == "Gray proof"
  tab.click("New conversion…")
  expect tab.count(css(".chip")) == 1 and tab.has_text(css(".chip"), "TIFF")
  tab.type("Conversion’s name", "Drain the color")
  tab.type("Color", "Discards it, leaving grayscale")
  tab.press_in("Conversion’s name", "enter")
  tab.press_in("Name", "enter")
  expect readings(tab, first_added) == "600 ppi, Gray, Lossless, Full, None, None"
}

test "a format can be added on the way to adding an original" {
  tab = open_page()
  tab.click("Add an original")
  tab.type("Name", "Glass plates")
  tab.click("New format…")
  tab.type("Format’s name", "Photo CD")
  tab.press("enter")
  tab.press_in("Name", "enter")
  expect inspected(tab, ".provenance") == ["Photo CD original"]
}

test "saving a form that wasn't touched changes nothing" {
  tab = open_page()
  for id in [proofread_text, gazette, restored_chart, tide_tables] {
    begin_edit(tab, id)
    tab.click("Save")
    expect tab.is_disabled("Undo")
  }
}

const nothing = "Nothing: it’s an original"

fn make_original(tab: BrowserTab, id: Int) {
  begin_edit(tab, id)
  tab.type("Made from", nothing)
}

fn chosen(tab: BrowserTab) -> Text { tab.texts(css("dialog option:checked"))[1..].join(", ") }

fn ticked(tab: BrowserTab) -> List<Bool> {
  [retouched, proofread, "The contents list was corrected"].map(it => tab.is_checked(it))
}

test "a copy that's changed into an original starts with what it really holds" {
  tab = open_page()
  make_original(tab, exhibition_master)
  expect chosen(tab)
    == "TIFF, 150 ppi, 24-bit color, Light compression, The whole page, No text, No contents list, Web server"
  expect ticked(tab) == [false, false, false]
  tab.click("Save")
  expect readings(tab, exhibition_master) == "150 ppi, 24-bit, Lossy, Page, None, None"
  expect tab.texts(in_file(exhibition_master, ".tag")) == ["Master"]
}

test "a copy that's changed into an original starts with the hand work that it inherited" {
  tab = open_page()
  make_original(tab, e_book)
  expect chosen(tab) == "EPUB, No image, Machine-read text, Detected contents, Web server"
  expect ticked(tab) == [false, true, false]
  tab.click("Save")
  expect readings(tab, e_book) == "None, None, None, None, Machine, Machine"
  expect inspected(tab, ".corrections dd > *")
    == ["Black-letter type proofread by volunteers", "Made in E-book"]
}

test "a copy that's changed into an original can be given another format, levels and hand work" {
  tab = open_page()
  make_original(tab, catalog_image)
  expect ticked(tab) == [true, false, false]
  tab.click(retouched)
  tab.type("Format", "TIFF")
  tab.type("Resolution", "300 ppi")
  tab.click("Save")
  expect readings(tab, catalog_image) == "300 ppi, 24-bit, Lossy, Page, None, None"
  expect inspected(tab, ".provenance") == ["TIFF original"]
  expect inspected(tab, ".corrections dd") == ["No corrections"]
}

test "a copy that's moved out to the top starts as an original with what it really holds" {
  tab = open_page()
  select(tab, browsing_images)
  tab.press("alt+shift+left")
  expect chosen(tab)
    == "JPEG, 150 ppi, Grayscale, Light compression, The whole page, No text, No contents list, Main store"
}

test "going back to a source leaves inherited work with the file that it was done on" {
  tab = open_page()
  begin_edit(tab, catalog_image)
  tab.click(retouched)
  tab.type("What was done to the image", "Sharpened")
  tab.type("Made from", nothing)
  expect tab.value("What was done to the image")
    == "Torn folds rejoined by a conservator; Sharpened"
  tab.click(proofread)
  tab.type("Made from", "Restored chart (Chart of the Sound, 1788)")
  expect tab.value("What was done to the image") == "Sharpened"
    and ticked(tab) == [true, true, false]
  tab.click("Cancel")

  make_original(tab, e_book)
  tab.type("Made from", "Proofread text (Ashcombe Herbal, 1597)")
  tab.click("Save")
  expect tab.is_disabled("Undo") and tab.count(css("dialog")) == 0
}
