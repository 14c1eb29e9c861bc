// The plan avoids making a false master where it can, and warns where it can't.
import test_tabs { BrowserTab, css }
import ../test_kit/readings { download_by, in_file, jobs, route, status }
import ../test_kit/sample_ids {
  exhibition_master, first_added, herbal, preservation_master, second_added, vault_copy,
}
import ../test_kit/steps { add_conversion, add_copy, go_to, mark, open_page, put_in }

with test_tabs

// Returns each warning on the screen, after its job's name, having seen that the download has just
// the same ones under those jobs.
fn warnings(tab: BrowserTab) -> List<Text> {
  warned = tab.texts(css(".job:has(.false-master) h4"))
  shown = tab.texts(css(".job .false-master"))
  lines = download_by(tab, "Download the plan").lines().map(it => Text(it))
  positions = List.filled_by(lines.size, at => at).filter(at => lines[at].contains("false master"))
  expect positions.map(at => Text(lines[at].trim())) == shown
  for number, at in positions { expect lines[at - 3].contains(". {warned[number]}") }
  List.filled_by(shown.size, at => "{warned[at]}: {shown[at]}")
}

fn with_field_photo() -> BrowserTab {
  tab = open_page()
  go_to(tab, "Conversions")
  tab.click("Add a conversion")
  tab.type("Conversion’s name", "Save as TIFF")
  tab.type("Reads", "jp")
  tab.click(css("[role=option]", text: "JPEG"))
  tab.type("Writes", "TIFF")
  tab.click("Save")
  go_to(tab, "Outline")
  tab.click("Add an original")
  tab.type("Name", "Field photo")
  tab.type("Format", "JPEG")
  tab.type("Resolution", "300 ppi")
  tab.type("Fine detail", "Light compression")
  tab.click("Save")
  go_to(tab, "Formats")
  tab.type("Successor of JPEG", "TIFF")
  tab.click("JPEG is obsolete")
  tab
}

fn tags_once_recorded(tab: BrowserTab) -> List<Text> {
  tab.click("Record as done: Field photo")
  go_to(tab, "Outline")
  tab.texts(in_file(second_added, ".tag"))
}

test "a true master isn't upscaled when a plain conversion would do" {
  set_time_limit(60s)
  tab = with_field_photo()
  go_to(tab, "Plan")
  expect jobs(tab).has("Field photo: Field photo > Save as TIFF") and warnings(tab).is_empty()
  expect tags_once_recorded(tab) == ["Master"]
}

test "if only an upscale will do, the job says what the copy would be saved as" {
  set_time_limit(60s)
  tab = with_field_photo()
  go_to(tab, "Conversions")
  tab.click("Save as TIFF is available")
  go_to(tab, "Plan")
  expect jobs(tab).has("Field photo: Field photo > Upscale to TIFF")
  expect warnings(tab) == [
    "Field photo: The new copy would be a false master. It would be saved as 600 ppi, 48-bit color and lossless detail, but hold 300 ppi, 24-bit color and light compression.",
  ]
  expect tags_once_recorded(tab) == ["False master"]
}

test "a false master's job warns unless its copy would be a true one" {
  set_time_limit(60s)
  tab = open_page()
  mark(tab, preservation_master, "Damaged")
  mark(tab, exhibition_master, "Damaged")
  go_to(tab, "Plan")
  expect jobs(tab).has("Preservation master: Browsing images > Upscale to TIFF")
  expect jobs(tab).has("Exhibition master: Ashcombe Herbal, 1597 > Verified copy")
  expect warnings(tab) == [
    "Preservation master: The new copy would be a false master. It would be saved as 600 ppi, 48-bit color and lossless detail, but hold 150 ppi, grayscale and light compression.",
  ]
}

test "a job warns of what its source's line has lost, though nothing is padded" {
  set_time_limit(60s)
  tab = open_page()
  for id in [herbal, vault_copy] { mark(tab, id, "Not kept") }
  mark(tab, exhibition_master, "Damaged")
  go_to(tab, "Plan")
  expect jobs(tab).has("Exhibition master: Cropped pages > Verified copy")
  expect warnings(tab) == [
    "Exhibition master: The new copy would be a false master. Its line would have lost 48-bit color and full margins.",
  ]
}

// The Herbal's richest copy has text, which "Pack without loss" discards.
fn with_searchable_scan() -> BrowserTab {
  tab = open_page()
  add_conversion(tab, "Add a text layer", [("Searchable text", "Adds it by machine")])
  add_copy(tab, herbal, "Searchable scan", "Add a text layer")
  tab
}

test "a true master isn't remade from a richer source whose riches it would lose" {
  set_time_limit(60s)
  tab = with_searchable_scan()
  mark(tab, vault_copy, "Damaged")
  expect route(tab, vault_copy) == "Ashcombe Herbal, 1597 > Pack without loss"
  go_to(tab, "Plan")
  expect jobs(tab).has("Vault copy: Ashcombe Herbal, 1597 > Pack without loss")
  expect warnings(tab).is_empty()
  tab.click("Record as done: Vault copy")
  go_to(tab, "Outline")
  expect tab.texts(in_file(second_added, ".tag")) == ["Master"]
}

test "a forecast doesn't remake a true master from a richer source whose riches it would lose" {
  set_time_limit(60s)
  tab = with_searchable_scan()
  put_in(tab, first_added, "Main store")
  go_to(tab, "Places")
  tab.click(css("tbody .link", text: "Tape vault"))
  expect tab.texts(css("[data-listed=\"{vault_copy}\"] p"))
    == ["From Ashcombe Herbal, 1597, in Main store: Pack without loss."]
}

test "a longer route to a true master wins, and without one the job warns" {
  set_time_limit(60s)
  tab = with_searchable_scan()
  mark(tab, vault_copy, "Damaged")
  add_conversion(tab, "Wrap as PDF", [("Writes", "PDF")])
  add_conversion(tab, "Unwrap to TIFF", [("Writes", "TIFF")])
  add_copy(tab, herbal, "PDF scan", "Wrap as PDF")
  mark(tab, herbal, "Not kept")
  go_to(tab, "Plan")
  expect jobs(tab).has("Vault copy: PDF scan > Unwrap to TIFF > Pack without loss")
  expect warnings(tab).is_empty()
  go_to(tab, "Outline")
  mark(tab, second_added, "Not kept")
  go_to(tab, "Plan")
  expect jobs(tab).has("Vault copy: Searchable scan > Pack without loss")
  expect warnings(tab) == [
    "Vault copy: The new copy would be a false master. Its line would have lost machine-read text.",
  ]
}

test "a master's nearest route avoids the flag too, and any other file's takes the richer source" {
  set_time_limit(60s)
  tab = with_searchable_scan()
  mark(tab, vault_copy, "Damaged")
  tab.type("Required contents list", "Publisher’s contents")
  expect status(tab, vault_copy) == "Can’t be remade"
  expect route(tab, vault_copy) == "Ashcombe Herbal, 1597 > Pack without loss"
  tab.click("Edit this file")
  tab.click("The library treats this as a master")
  tab.click("Save")
  expect route(tab, vault_copy) == "Searchable scan > Pack without loss"
}
