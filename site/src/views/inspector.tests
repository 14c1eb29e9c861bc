import test_tabs { BrowserTab, css }
import ../test_kit/readings { inspected, readings, route, status }
import ../test_kit/sample_ids {
  browsing_images, cropped_pages, e_book, exhibition_master, first_added, herbal, page_images,
  preservation_master, proofread_text, reading_copy, reading_room_edition, second_added, thumbnails,
  web_images,
}
import ../test_kit/steps { add_copy, go_to, mark, open_page, select }

with test_tabs

test "a false master is explained, and its better route is listed" {
  tab = open_page()
  expect inspected(tab, "h2") == ["Exhibition master"]
  expect inspected(tab, "p.caution") == [
    "Poorer than it looks. It’s saved as 600 ppi, 48-bit color and lossless detail, but really holds 150 ppi, 24-bit color and light compression.",
  ]
  expect inspected(tab, ".steps li > span")
    == ["Ashcombe Herbal, 1597", "TIFF", "Verified copy", "TIFF"]
  expect inspected(tab, ".reasons p") == [
    "The new copy would be better, with 600 ppi, 48-bit color, lossless detail and full margins.",
  ]
}

test "the ledger names the file at which each loss happened" {
  tab = open_page()
  select(tab, thumbnails)
  expect inspected(tab, "[data-quality=resolution] dd > *")
    == ["72 ppi", "Down from 600 ppi at Web images", "Down from 150 ppi at Thumbnails"]
  select(tab, reading_copy)
  expect inspected(tab, "[data-quality=text] dd > *") == [
    "Machine-read text",
    "Lost publisher’s text at Page images",
    "Made anew at Reading copy, which doesn’t bring back what was lost",
  ]
}

test "hand corrections are traced to their file, and make it irreplaceable" {
  tab = open_page()
  select(tab, e_book)
  expect inspected(tab, ".corrections dd > *")
    == ["Black-letter type proofread by volunteers", "Made in Proofread text"]
  tab.click(css(".provenance button"))
  expect inspected(tab, "h2") == ["Proofread text"]
  expect inspected(tab, ".obstacles p")
    == ["It needs the hand corrections made in Proofread text, which no conversion can repeat."]
  expect inspected(tab, ".hope").is_empty()
}

test "a file that only lacks a conversion says which" {
  tab = open_page()
  select(tab, page_images)
  expect inspected(tab, ".reasons p") == [
    "No available conversions lead from a surviving file of this work to TIFF.",
    "It could be remade with “Rasterize pages” available again.",
  ]
}

// Returns the resolution, color, detail and margins that a specimen is drawn with.
fn drawn(tab: BrowserTab, which: Str) -> List<Text?> {
  ["resolution", "color", "detail", "margins"].map(
    name => tab.attribute(css(".specimen:{which}-of-type"), "data-{name}")
  )
}

test "the test page is drawn from what a file holds, beside its own work's original" {
  tab = open_page()
  select(tab, preservation_master)
  expect drawn(tab, "first") == ["4", "2", "3", "2"]
  expect drawn(tab, "last") == ["2", "2", "2", "2"]
  expect tab.count(css(".specimen .found")) == 0
  select(tab, reading_room_edition)
  expect tab.count(css(".specimen .found")) == 1
}

test "a requirement can be raised beyond reach, and put back" {
  tab = open_page()
  select(tab, preservation_master)
  tab.type("Required resolution", "400 ppi")
  expect status(tab, preservation_master) == "Irreplaceable"
  expect inspected(tab, ".obstacles p")
    == ["It needs 400 ppi, and the nearest route gives 150 ppi."]
  select(tab, browsing_images)
  expect tab.value("Required resolution") == ""
  select(tab, preservation_master)
  tab.type("Required resolution", "All that it holds")
  expect status(tab, preservation_master) == "Replaceable"
}

test "hand corrections count until the officer waives them" {
  tab = open_page()
  select(tab, proofread_text)
  tab.click("Its hand corrections")
  expect status(tab, proofread_text) == "Replaceable"
  expect inspected(tab, ".reasons p")
    == ["Its requirements let it give up the hand corrections made in Proofread text."]
}

test "each step of a route names the format that it makes" {
  tab = open_page()
  mark(tab, herbal, "Damaged")
  mark(tab, cropped_pages, "Damaged")
  go_to(tab, "Conversions")
  tab.click("Edit Shrink for the web")
  tab.press_in("Reads", "backspace")
  tab.click("Save")
  go_to(tab, "Outline")
  mark(tab, exhibition_master, "Damaged")
  select(tab, web_images)
  expect inspected(tab, ".steps li > span")
    == ["Vault copy", "JPEG 2000", "Unpack to TIFF", "TIFF", "Shrink for the web", "JPEG"]
}

test "a contents list can't be detected in a file that holds nothing" {
  (empty_shell, chapter_list) = (first_added, second_added)
  tab = open_page()
  tab.click("Add an original")
  tab.type("Name", "Empty shell")
  tab.type("Format", "ALTO")
  tab.type("Resolution", "No image")
  tab.click("Save")
  add_copy(tab, empty_shell, "Chapter list", "Build an e-book")
  expect status(tab, chapter_list) == "Irreplaceable"

  // What's on record stands.
  expect readings(tab, chapter_list) == "None, None, None, None, None, Machine"
  expect status(tab, e_book) == "Replaceable"
  expect route(tab, e_book) == "Proofread text > Build an e-book"
}
