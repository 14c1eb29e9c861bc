// What the page's tests read back from the page, from its downloads and from the browser's store.
import test_tabs { BrowserTab, css }
import ./steps { select }

pub fn in_file(id: Int, selector: Str) -> Text { css("[data-file=\"{id}\"] {selector}") }

pub fn names(tab: BrowserTab) -> List<Text> { tab.texts(css(".file .name")) }

pub fn status(tab: BrowserTab, id: Int) -> Text { tab.texts(in_file(id, ".verdict")).join("") }

pub fn readings(tab: BrowserTab, id: Int) -> Text { tab.texts(in_file(id, ".reading")).join(", ") }

pub fn inspected(tab: BrowserTab, selector: Str) -> List<Text> {
  tab.texts(css(".inspector {selector}"))
}

// Returns the source and the conversions of the route that the inspector lists for a file.
pub fn route(tab: BrowserTab, id: Int) -> Text {
  select(tab, id)
  inspected(tab, ".steps li > span:first-child").join(" > ")
}

// Returns each job of the plan as its file, its source and its conversions.
pub fn jobs(tab: BrowserTab) -> List<Text> {
  List.filled_by(tab.count(css(".job")), at => {
    job = ".job:nth-of-type({at + 1})"
    steps = tab.texts(css("{job} .steps li > span:first-child"))
    "{tab.texts(css("{job} h4")).join("")}: {steps.join(" > ")}"
  })
}

// Returns what the open form gives as its reason for not saving.
pub fn problem(tab: BrowserTab) -> Text { tab.texts(css("dialog .alert")).join("") }

// What `place_of` reads for a file that has no place.
pub const not_recorded = "Place not recorded"

pub fn place_of(tab: BrowserTab, id: Int) -> Text { tab.texts(in_file(id, ".kept-in")).join("") }

pub fn statuses(tab: BrowserTab) -> List<Text> { tab.texts(css(".file .verdict")) }

pub fn saved(tab: BrowserTab) -> Text { tab.stored(:local, "collection") else "" }

// Presses the button, and returns the text that it downloads.
pub fn download_by(tab: BrowserTab, button: Str) -> Text {
  earlier = tab.downloads().size
  tab.click(button)
  tab.downloads()[earlier].text()
}

pub fn download_collection(tab: BrowserTab) -> Text {
  tab.click("More")
  download_by(tab, "Download the collection")
}
