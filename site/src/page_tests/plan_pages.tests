// A long plan is shown a page at a time, and downloaded whole.
import json
import test_tabs { BrowserTab, css }
import ../rules/archive { Archive }
import ../rules/assessment { Assessment }
import ../rules/holding { Holding }
import ../rules/plan { plan_for }
import ../test_kit/many_works { many_works }
import ../test_kit/readings { download_by }
import ../test_kit/steps { go_to, open, open_page, store }

with test_tabs

fn jobs_in_download(tab: BrowserTab) -> Int {
  download_by(tab, "Download the plan").lines().count(it => it.starts_with("   From "))
}

fn pager_button(list: Str, label: Str) -> Text {
  css("nav[aria-label=\"Pages of {list}\"] [aria-label=\"{label}\"]")
}

test "a plan of 2,520 jobs is drawn a part at a time, and downloaded whole" {
  set_time_limit(240s)
  tab = open_page()
  store(tab, json.encode(many_works(280)))
  go_to(tab, "Formats")
  tab.click("TIFF is obsolete")
  expect tab.texts(css("[data-format=\"1\"]")) == ["1680 to remake, 280 can’t be remade"]
  go_to(tab, "Plan")
  expect tab.count(css(".job")) == 50 and jobs_in_download(tab) == 2_520
  tab.click(css(".job:first-child .heading > button"))
  expect jobs_in_download(tab) == 2_519
  tab.click(pager_button("jobs", "Page 51"))
  expect tab.texts(css(".job .step-number")).last() == "2519"
}

// Returns the texts that match on each page of a list, from the first page to the last.
fn read_pages(tab: BrowserTab, list: Str, selector: Str) -> List<List<Text>> {
  var pages: List<List<Text>> = [tab.texts(css(selector))]
  next = pager_button(list, "Next page")
  while tab.count(next) > 0 and not tab.is_disabled(next) {
    tab.click(next)
    pages.push(tab.texts(css(selector)))
  }

  pages
}

// Each card takes a search of the collection to draw, so a list of them all would freeze the page.
test "however long the plan, few cards are drawn at once, and its pages have each entry once" {
  set_time_limit(120s)
  many = many_works(each(1, 17, 50, 51))
  files = many.holdings.map(it => Holding { ..it, name: "File {it.id}" })
  archive = Archive.of(many.workshop, files) else panic("names break no record")
  plan = plan_for(Assessment.of(archive))
  tab = open_page()
  store(tab, json.encode(archive))
  go_to(tab, "Plan")
  for (list, selector, listed) in [
    ("jobs", ".job h4", plan.jobs.map(it => it.file)),
    ("losses", ".losses h4", plan.beyond_reach),
  ] {
    pages = read_pages(tab, list, selector)
    expect pages.all(it => 0 < it.size <= 50)
    expect pages.flat_map(it => it) == listed.map(at => files[at].name)
  }
}

test "the plan turns back a page when the last job on its last page is done" {
  set_time_limit(60s)
  tab = open_page()
  many = many_works(26)
  files = many.holdings.filter(it => it.name != "Thumbnails" and it.id != 10)
  store(tab, json.encode(Archive.of(many.workshop, files)))
  go_to(tab, "Plan")
  tab.click(pager_button("jobs", "Page 2"))
  expect tab.texts(css(".job .step-number")) == ["51"]
  tab.click("Record as done: Web images")
  expect tab.count(css(".job")) == 50 and tab.count(pager_button("jobs", "Page 1")) == 0
}

test "a job may wait for one on an earlier page, and recording a job stays on its page" {
  set_time_limit(120s)
  tab = open_page()
  open(tab, json.encode(many_works(30)))
  expect tab.texts(css("dialog h2")) == ["Open this collection of 540 files?"]
  tab.click("Replace")
  go_to(tab, "Plan")
  tab.click(css("nav[aria-label=\"More jobs\"] [aria-label=\"Next page\"]"))
  expect tab.texts(css(".job .step-number")) == List.filled_by(40, at => "{51 + at}")
  expect tab.texts(css(".job:nth-child(11) :is(.step-number, h4, small.cause)"))
    == ["61", "Thumbnails", "Waits for step 31"]
  tab.click(css(".job:first-child .heading > button"))
  expect tab.texts(css(".job .step-number")) == List.filled_by(39, at => "{51 + at}")
}
