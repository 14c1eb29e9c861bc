// Steps and readings that the page's tests share.
import test_tabs { BrowserTab, css, open_tab }

pub fn open_page() -> BrowserTab {
  tab = open_tab("/")

  // The outline draws only the rows near the screen, and this is tall enough for them all.
  tab.resize(1440, 1400)
  tab
}

pub fn in_file(id: Int, selector: Str) -> Text { css("[data-file=\"{id}\"] {selector}") }

pub fn names(tab: BrowserTab) -> List<Text> { tab.texts(css(".file .name")) }

pub fn status(tab: BrowserTab, id: Int) -> Text { tab.texts(in_file(id, ".verdict")).join("") }

pub fn readings(tab: BrowserTab, id: Int) -> Text { tab.texts(in_file(id, ".reading")).join(", ") }

pub fn select(tab: BrowserTab, id: Int) { tab.click(in_file(id, ".name")) }

pub fn inspected(tab: BrowserTab, selector: Str) -> List<Text> {
  tab.texts(css(".inspector {selector}"))
}

pub fn mark(tab: BrowserTab, id: Int, condition: Str) {
  select(tab, id)
  tab.click(css(".inspector .segmented button", text: condition))
}
