// Undo has two limits, and the officer hears of them before relying on it.
import test_tabs { BrowserTab, css, wait }
import ./rules/opening { read_archive }
import ./steps { add_copy, choose, mark, names, open_page }

with test_tabs

const limits = "It replaces the collection that’s here. Undo can bring that back, but not once you’ve made 200 more changes, changed anything in another tab, or left the page."

const notice =
  "Another tab has changed the collection, so your earlier changes here can no longer be undone."

fn with_a_file_added() -> BrowserTab {
  tab = open_page()
  add_copy(tab, 18, "Second copy", "Verified copy")
  tab
}

fn notices(tab: BrowserTab) -> Int { tab.texts(css(".toast")).count(it => it.contains(notice)) }

test "the question gives Undo's limits, and the collection can be downloaded first" {
  set_time_limit(60s)
  tab = with_a_file_added()
  choose(tab, "Load the sample")
  expect tab.texts(css("dialog p")) == [limits]
  tab.click("Download it first")
  expect read_archive(tab.downloads()[0].text())?.holdings.size == 19
  tab.click("Replace")
  expect names(tab).size == 18
}

test "a tab is told when another's change takes its Undo away, unless it had nothing to undo" {
  set_time_limit(60s)
  (first, second) = (with_a_file_added(), open_page())
  choose(first, "Load the sample")
  first.click("Replace")
  mark(second, 8, "Damaged")
  expect notices(first) == 1 and first.is_disabled("Undo")
  expect notices(second) == 0
}
