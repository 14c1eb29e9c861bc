// Steps and readings that the page's tests share.
import test_tabs { BrowserTab, css, open_tab }

pub fn open_page() -> BrowserTab {
  tab = open_tab("/")

  // The outline draws only the rows near the screen, and this is tall enough for them all.
  tab.resize(1440, 1400)
  tab
}

pub fn in_file(id: Int, selector: Str) -> Text { css("[data-file=\"{id}\"] {selector}") }

pub fn names(tab: BrowserTab) -> List<Text> { tab.texts(css(".file .name")) }

pub fn status(tab: BrowserTab, id: Int) -> Text { tab.texts(in_file(id, ".verdict")).join("") }

pub fn readings(tab: BrowserTab, id: Int) -> Text { tab.texts(in_file(id, ".reading")).join(", ") }

pub fn select(tab: BrowserTab, id: Int) { tab.click(in_file(id, ".name")) }

pub fn inspected(tab: BrowserTab, selector: Str) -> List<Text> {
  tab.texts(css(".inspector {selector}"))
}

pub fn mark(tab: BrowserTab, id: Int, condition: Str) {
  select(tab, id)
  tab.click(css(".inspector .segmented button", text: condition))
}

pub const retouched = "The image was retouched"
pub const proofread = "The text was corrected"

pub fn add_copy(tab: BrowserTab, source: Int, name: Str, conversion: Str, hand_work: Str? = none) {
  select(tab, source)
  tab.click("Add a copy")
  tab.type("Name", name)
  tab.type("By the conversion", conversion)
  if hand_work is some(label) { tab.click(label) }
  tab.click("Save")
}

// `choices` has a label and an option for each field that isn't left as it starts.
pub fn add_conversion(tab: BrowserTab, name: Str, choices: [(Str, Str)]) {
  go_to(tab, "Conversions")
  tab.click("Add a conversion")
  tab.type("Conversion’s name", name)
  for choice in choices { tab.type(choice.0, choice.1) }
  tab.click("Save")
  go_to(tab, "Outline")
}

// Records this kind of hand work, or takes it off if the file has it.
pub fn toggle_hand_work(tab: BrowserTab, id: Int, hand_work: Str) {
  select(tab, id)
  tab.click("Edit this file")
  tab.click(hand_work)
  tab.click("Save")
}

pub fn reopen_from_download(tab: BrowserTab) {
  choose(tab, "Download the collection")
  choose(tab, "Load the sample")
  tab.click("Replace")
  open(tab, tab.downloads()[0].text())
  tab.click("Replace")
}

// Returns the source and the conversions of the route that the inspector lists for a file.
pub fn route(tab: BrowserTab, id: Int) -> Text {
  select(tab, id)
  inspected(tab, ".steps li > span:first-child").join(" > ")
}

pub fn go_to(tab: BrowserTab, screen: Str) {
  position = ["Outline", "Plan", "Conversions", "Formats", "Places"].find(screen)
    else panic("there's no such screen")
  tab.click(css("[role=tab]:nth-of-type({position + 1})"))
}

pub fn choose(tab: BrowserTab, item: Str) {
  tab.click("More")
  tab.click(item)
}

pub fn open(tab: BrowserTab, text: Str) {
  tab.add_file("collection.json", "application/json", text.bytes)
  tab.type(css("input[type=file]"), "collection.json")
}

// Returns each job of the plan as its file, its source and its conversions.
pub fn jobs(tab: BrowserTab) -> List<Text> {
  List.filled_by(tab.count(css(".job")), at => {
    job = ".job:nth-of-type({at + 1})"
    steps = tab.texts(css("{job} .steps li > span:first-child"))
    "{tab.texts(css("{job} h4")).join("")}: {steps.join(" > ")}"
  })
}

pub fn add_place(tab: BrowserTab, name: Str) {
  go_to(tab, "Places")
  tab.click("Add a place")
  tab.type("Place’s name", name)
  tab.click("Save")
}

pub fn add_format(tab: BrowserTab, name: Str) {
  go_to(tab, "Formats")
  tab.click("Add a format")
  tab.type("Format’s name", name)
  tab.click("Save")
}

// Returns what the open form gives as its reason for not saving.
pub fn problem(tab: BrowserTab) -> Text { tab.texts(css("dialog .alert")).join("") }

pub const no_place = "None recorded"
pub const descendants_too = "Also give it to descendants that have no place"

pub fn put_in(tab: BrowserTab, id: Int, place: Str, with_descendants: Bool = false) {
  go_to(tab, "Outline")
  select(tab, id)
  tab.click("Edit this file")
  tab.type("Place", place)
  if with_descendants { tab.click(descendants_too) }
  tab.click("Save")
}

pub fn back_up(tab: BrowserTab, id: Int, name: Str) {
  select(tab, id)
  tab.click("Add a copy")
  tab.type("Name", name)
  tab.type("By the conversion", "Verified copy")
  tab.type("Place", "Tape vault")
  tab.click("Save")
}

pub fn place_of(tab: BrowserTab, id: Int) -> Text { tab.texts(in_file(id, ".kept-in")).join("") }

pub fn statuses(tab: BrowserTab) -> List<Text> { tab.texts(css(".file .verdict")) }
