// The steps that the page's tests share.
import test_tabs { BrowserTab, css, open_tab }
import ./readings { download_collection, in_file, status }
import ./sample_ids { vault_copy }

pub const retouched = "The image was retouched"
pub const proofread = "The text was corrected"
pub const no_place = "None recorded"
pub const descendants_too = "Also give it to descendants that have no place"

// Tabs only share their store if they're in the same `browser`.
pub fn open_page(browser: Str = "tab") -> BrowserTab {
  tab = open_tab("/", browser: browser)

  // The outline draws only the rows near the screen, and this is tall enough for them all.
  tab.resize(1440, 1400)
  tab
}

pub fn go_to(tab: BrowserTab, screen: Str) {
  position = ["Outline", "Plan", "Conversions", "Formats", "Places"].find(screen)
    else panic("there's no such screen")
  tab.click(css("[role=tab]:nth-of-type({position + 1})"))
}

pub fn select(tab: BrowserTab, id: Int) { tab.click(in_file(id, ".name")) }

pub fn mark(tab: BrowserTab, id: Int, condition: Str) {
  select(tab, id)
  tab.click(css(".inspector .segmented button", text: condition))
}

// Fills in the form for a new copy, and leaves it open.
pub fn begin_copy(tab: BrowserTab, source: Int, name: Str, conversion: Str) {
  select(tab, source)
  tab.click("Add a copy")
  tab.type("Name", name)
  tab.type("By the conversion", conversion)
}

pub fn add_copy(
  tab: BrowserTab,
  source: Int,
  name: Str,
  conversion: Str,
  hand_work: Str? = none,
  place: Str? = none,
) {
  begin_copy(tab, source, name, conversion)
  if hand_work is some(label) { tab.click(label) }
  if place is some(chosen) { tab.type("Place", chosen) }
  tab.click("Save")
}

pub fn back_up(tab: BrowserTab, id: Int, name: Str) {
  add_copy(tab, id, name, "Verified copy", place: "Tape vault")
}

pub fn begin_edit(tab: BrowserTab, id: Int) {
  select(tab, id)
  tab.click("Edit this file")
}

// Records this kind of hand work, or takes it off if the file has it.
pub fn toggle_hand_work(tab: BrowserTab, id: Int, hand_work: Str) {
  begin_edit(tab, id)
  tab.click(hand_work)
  tab.click("Save")
}

pub fn put_in(tab: BrowserTab, id: Int, place: Str, with_descendants: Bool = false) {
  go_to(tab, "Outline")
  begin_edit(tab, id)
  tab.type("Place", place)
  if with_descendants { tab.click(descendants_too) }
  tab.click("Save")
}

pub fn ask_to_remove(tab: BrowserTab, id: Int) {
  select(tab, id)
  tab.click("Remove this file")
}

// `choices` has a label and an option for each field that isn't left as it starts.
pub fn add_conversion(tab: BrowserTab, name: Str, choices: [(Str, Str)]) {
  go_to(tab, "Conversions")
  tab.click("Add a conversion")
  tab.type("Conversion’s name", name)
  for choice in choices { tab.type(choice.0, choice.1) }
  tab.click("Save")
  go_to(tab, "Outline")
}

pub fn add_format(tab: BrowserTab, name: Str) {
  go_to(tab, "Formats")
  tab.click("Add a format")
  tab.type("Format’s name", name)
  tab.click("Save")
}

pub fn add_place(tab: BrowserTab, name: Str) {
  go_to(tab, "Places")
  tab.click("Add a place")
  tab.type("Place’s name", name)
  tab.click("Save")
}

// Presses a button on another screen, and comes back to the outline.
pub fn press_on(tab: BrowserTab, screen: Str, button: Str) {
  go_to(tab, screen)
  tab.click(button)
  go_to(tab, "Outline")
}

pub fn show_forecast(tab: BrowserTab, place: Str) {
  go_to(tab, "Places")
  tab.click(css("tbody .link", text: place))
}

// Vault copy's format is obsolete, and its heir is a TIFF.
pub fn with_vault_copy_remade(place: Str? = none) -> BrowserTab {
  tab = open_page()
  press_on(tab, "Formats", "JPEG 2000 is obsolete")
  go_to(tab, "Plan")
  if place is some(chosen) { tab.type("Place for new copies", chosen) }
  tab.click("Record as done: Vault copy")
  go_to(tab, "Outline")
  expect status(tab, vault_copy) == "Replaced"
  tab
}

pub fn choose(tab: BrowserTab, item: Str) {
  tab.click("More")
  tab.click(item)
}

pub fn open(tab: BrowserTab, text: Str) {
  tab.add_file("collection.json", "application/json", text.bytes)
  tab.type(css("input[type=file]"), "collection.json")
}

pub fn reopen_from_download(tab: BrowserTab) {
  downloaded = download_collection(tab)
  choose(tab, "Load the sample")
  tab.click("Replace")
  open(tab, downloaded)
  tab.click("Replace")
}

// Puts this text in the browser's store, as another tab's save would.
pub fn store(tab: BrowserTab, text: Str, is_heard: Bool = true) {
  tab.store(:local, "collection", text, is_heard: is_heard)
}
