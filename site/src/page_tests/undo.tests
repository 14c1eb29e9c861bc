// Undo has two limits, and the officer hears of them before relying on it.
import json
import test_tabs { BrowserTab, css, wait }
import ../rules/opening { read_archive }
import ../sample
import ../test_kit/readings { download_by, names }
import ../test_kit/sample_ids { cropped_pages, e_book, reading_copy }
import ../test_kit/steps { add_copy, choose, go_to, mark, open, open_page, store }

with test_tabs

const limits = "It replaces the collection that’s here. Undo can bring that back, but not once you’ve made 200 more changes, changed anything in another tab, or left the page."

const notice =
  "Another tab has changed the collection, so your earlier changes here can no longer be undone."

fn with_a_file_added() -> BrowserTab {
  tab = open_page()
  add_copy(tab, reading_copy, "Second copy", "Verified copy")
  tab
}

fn notices(tab: BrowserTab) -> Int { tab.texts(css(".toast")).count(it => it.contains(notice)) }

test "loading the sample gives Undo's limits, and the collection can be downloaded first" {
  set_time_limit(60s)
  tab = with_a_file_added()
  choose(tab, "Load the sample")
  expect tab.texts(css("dialog p")) == [limits]
  expect read_archive(download_by(tab, "Download it first"))?.holdings.size == 19
  tab.click("Replace")
  expect names(tab).size == 18
}

test "a tab is told when another's change takes its Undo away, unless it had nothing to undo" {
  set_time_limit(60s)
  (first, second) = (with_a_file_added(), open_page())
  choose(first, "Load the sample")
  first.click("Replace")
  mark(second, e_book, "Damaged")
  expect notices(first) == 1 and first.is_disabled("Undo")
  expect notices(second) == 0
}

type Replacing = emptying | reloading | opening

fn ask(tab: BrowserTab, replacing: Replacing) {
  match replacing {
    :emptying => choose(tab, "Start with no files")
    :reloading => choose(tab, "Load the sample")
    :opening => open(tab, json.encode(sample.collection()))
  }
}

test "each question that replaces the collection has the limits, and stays open to download it" {
  set_time_limit(60s)
  replacing = each(Replacing.all)
  tab = with_a_file_added()
  ask(tab, replacing)
  downloaded = download_by(tab, "Download it first")
  expect tab.texts(css("dialog p")) == [limits] and names(tab).size == 19
  tab.click("Replace")
  expect not names(tab).has("Second copy")
  open(tab, downloaded)
  tab.click("Replace")
  expect names(tab).has("Second copy")
}

test "Undo brings a collection back after any fewer changes than the question says, and no more" {
  set_time_limit(240s)
  short_by = each(0, 1)
  tab = with_a_file_added()
  ask(tab, :emptying)
  promised = tab.texts(css("dialog p")).join(" ").words().list().filter_map(it => it.to_int())
  expect promised.size == 1
  tab.click("Replace")
  go_to(tab, "Conversions")
  for _ in 0..promised[0] - short_by { tab.click("Verified copy is available") }
  for _ in 0..promised[0] { tab.click("Undo") }
  go_to(tab, "Outline")
  expect tab.is_disabled("Undo") and names(tab).has("Second copy") == (short_by > 0)
}

type Theirs = change | undo | replacement | unheard | unheard_after_two

// The notice has to outlast the time that's spent in the other tab.
test "however another tab takes Undo away, one notice says so, and stays" {
  set_time_limit(60s)
  theirs = each(Theirs.all)
  first = with_a_file_added()
  second = open_page()
  match theirs {
    :change => mark(second, e_book, "Damaged")
    :undo => {
      mark(second, e_book, "Damaged")
      second.click("Undo")
    }
    :replacement => {
      ask(second, :emptying)
      second.click("Replace")
    }
    :unheard | :unheard_after_two => {
      if theirs == :unheard_after_two { mark(first, cropped_pages, "Damaged") }
      store(first, json.encode(sample.collection()), is_heard: false)
      first.click("Undo")
    }
  }

  wait(10m)
  expect first.is_disabled("Undo") and notices(first) == 1
}
