import test_tabs { css }
import ../test_kit/readings { inspected, jobs, readings, status }
import ../test_kit/sample_ids {
  exhibition_master, herbal, page_images, proofread_text, reading_room_edition, restored_chart,
  vault_copy,
}
import ../test_kit/steps { go_to, open_page, select }

with test_tabs

test "the table says what each conversion does" {
  tab = open_page()
  go_to(tab, "Conversions")
  effects = [5, 7, 8].map(id => tab.texts(css("[data-conversion=\"{id}\"]")).join(", "))
  expect effects == [
    "↓ 150 ppi, ↓ 24-bit, ↓ Lossy, ↓ Page, Discards, Discards",
    "As 600 ppi, As 48-bit, As Lossless, Keeps, Discards, Discards",
    "Discards, Discards, Discards, Discards, + Adds, Discards",
  ]
  expect tab.texts(css(".conversion small"))[7] == "TIFF, JPEG 2000 of 300 ppi or better → ALTO"
  expect tab.texts(css("tbody td:nth-child(9)"))[..7] == ["0", "1", "0", "2", "3", "1", "2"]
}

test "no plan counts on a conversion that's switched off" {
  tab = open_page()
  go_to(tab, "Conversions")
  tab.click("Move DjVu to PDF is available")
  go_to(tab, "Plan")
  expect jobs(tab).size == 2
    and tab.texts(css(".losses h4")) == ["Reading room edition", "Restored chart"]
  expect tab.texts(css(".hope")) == ["It could be remade with “Move DjVu to PDF” available again."]
  go_to(tab, "Outline")
  hopes = [reading_room_edition, page_images, restored_chart].map(id => {
    select(tab, id)
    inspected(tab, ".hope").join("")
  })

  expect hopes == [
    "It could be remade with “Move DjVu to PDF” available again.",
    "It could be remade with “Rasterize pages” available again.",
    "",
  ]
}

test "a corrected record of a conversion is carried down to every file after it" {
  tab = open_page()
  go_to(tab, "Conversions")
  tab.click("Edit Pack without loss")
  tab.type("Color", "Discards it, leaving grayscale")
  tab.click("Save")
  tab.click("Edit Crop and straighten")
  tab.type("Resolution", "Reduces to 72 ppi")
  tab.click("Save")
  go_to(tab, "Outline")
  expect readings(tab, vault_copy) == "600 ppi, Gray, Lossless, Full, None, None"
  expect status(tab, herbal) == "Irreplaceable"
  expect readings(tab, exhibition_master) == "72 ppi, 24-bit, Lossy, Page, None, None"
}

test "a new conversion opens a route" {
  tab = open_page()
  go_to(tab, "Conversions")
  tab.click("Add a conversion")
  tab.click("Save")
  expect tab.texts(css("dialog .alert")) == ["Give it a name."]
  tab.type("Conversion’s name", "Unbind an e-book")
  tab.type("Reads", "ep")
  tab.click(css("[role=option]", text: "EPUB"))
  tab.type("Writes", "ALTO")
  tab.click("Save")
  expect tab.texts(css(".conversion small")).last() == "EPUB → ALTO"
  go_to(tab, "Outline")
  select(tab, proofread_text)
  expect inspected(tab, ".steps li > span") == ["E-book", "EPUB", "Unbind an e-book", "ALTO"]
}

test "discarding the image takes its other qualities with it, until that's taken back" {
  tab = open_page()
  go_to(tab, "Conversions")
  tab.click("Edit Crop and straighten")
  tab.type("Resolution", "Discards the whole image")
  expect tab.is_disabled("Color")
  tab.type("Resolution", "Keeps it")
  tab.click("Save")
  expect tab.is_disabled("Undo")
}

test "a conversion can't be removed once it has made a file" {
  tab = open_page()
  go_to(tab, "Conversions")
  tab.click("Remove Shrink for the web")
  expect tab.has_text(css(".toasts"), "made 3 files") and tab.count(css(".conversion")) == 14
  tab.click("Remove Unpack to TIFF")
  expect tab.count(css(".conversion")) == 13
}

test "the test page in a conversion's form follows each choice" {
  tab = open_page()
  go_to(tab, "Conversions")
  tab.click("Edit Upscale to TIFF")
  tab.type("Color", "Reduces to black and white")
  expect tab.attribute(css(".specimen:first-of-type"), "data-color") == "4"
  expect tab.attribute(css(".specimen:last-of-type"), "data-color") == "1"
}
