import json
import test_tabs { BrowserTab, css }
import ./effect_words
import ./readings { download_by }
import ./rules/archive { Archive }
import ./rules/assessment { Assessment }
import ./rules/conversion { Conversion }
import ./rules/fixtures { keeps }
import ./rules/holding { Holding }
import ./rules/plan { plan_for }
import ./rules/quality { Quality }
import ./rules/workshop { Workshop }
import ./sample
import ./sample_ids { cropped_pages, e_book }
import ./steps { ask_to_remove, go_to, mark, open, open_page, store }

with test_tabs

// Repeats the sample, with each round's ids moved up past the last one's.
fn many_works(rounds: Int) -> Archive {
  one = sample.collection()
  var holdings = List<Holding>()
  for round in 0..rounds {
    shift = round * one.holdings.size
    for file in one.holdings {
      var moved = Holding { ..file, id: file.id + shift }
      if edit moved.origin is :made(making) { making.source += shift }
      holdings.push(moved)
    }
  }

  Archive.of(one.workshop, holdings) else panic("the rounds don't overlap")
}

test "a collection of 540 files is assessed in full" {
  set_time_limit(120s)
  tab = open_page()
  store(tab, json.encode(many_works(30)))
  mark(tab, e_book, "Damaged")
  expect tab.texts(css(".summary > span"))
    == ["540 files", "60 false masters", "91 to remake", "30 that can’t be remade"]
}

test "5,004 files in three places get their forecasts" {
  set_time_limit(240s)
  tab = open_page()
  store(tab, json.encode(many_works(278)))
  go_to(tab, "Places")
  expect tab.texts(css(".forecast h4"))
    == ["Rescue list 834", "Lost for good 1,112", "Could be remade 556", "Already replaced 0"]
}

test "just one of 5,004 files is removed" {
  set_time_limit(240s)
  tab = open_page()
  store(tab, json.encode(many_works(278)))
  ask_to_remove(tab, cropped_pages)
  tab.click("Remove just this file")
  expect tab.texts(css(".summary > span"))
    == ["5,003 files", "556 false masters", "834 to remake", "278 that can’t be remade"]
}

fn jobs_in_download(tab: BrowserTab) -> Int {
  download_by(tab, "Download the plan").lines().count(it => it.starts_with("   From "))
}

fn pager_button(list: Str, label: Str) -> Text {
  css("nav[aria-label=\"Pages of {list}\"] [aria-label=\"{label}\"]")
}

test "a plan of 2,520 jobs is drawn a part at a time, and downloaded whole" {
  set_time_limit(240s)
  tab = open_page()
  store(tab, json.encode(many_works(280)))
  go_to(tab, "Formats")
  tab.click("TIFF is obsolete")
  expect tab.texts(css("[data-format=\"1\"]")) == ["1680 to remake, 280 can’t be remade"]
  go_to(tab, "Plan")
  expect tab.count(css(".job")) == 50 and jobs_in_download(tab) == 2_520
  tab.click(css(".job:first-child .heading > button"))
  expect jobs_in_download(tab) == 2_519
  tab.click(pager_button("jobs", "Page 51"))
  expect tab.texts(css(".job .step-number")).last() == "2519"
}

// Returns the texts that match on each page of a list, from the first page to the last.
fn read_pages(tab: BrowserTab, list: Str, selector: Str) -> List<List<Text>> {
  var pages: List<List<Text>> = [tab.texts(css(selector))]
  next = pager_button(list, "Next page")
  while tab.count(next) > 0 and not tab.is_disabled(next) {
    tab.click(next)
    pages.push(tab.texts(css(selector)))
  }

  pages
}

// Each card takes a search of the collection to draw, so a list of them all would freeze the page.
test "however long the plan, few cards are drawn at once, and its pages have each entry once" {
  set_time_limit(120s)
  many = many_works(each(1, 17, 50, 51))
  files = many.holdings.map(it => Holding { ..it, name: "File {it.id}" })
  archive = Archive.of(many.workshop, files) else panic("names break no record")
  plan = plan_for(Assessment.of(archive))
  tab = open_page()
  store(tab, json.encode(archive))
  go_to(tab, "Plan")
  for (list, selector, listed) in [
    ("jobs", ".job h4", plan.jobs.map(it => it.file)),
    ("losses", ".losses h4", plan.beyond_reach),
  ] {
    pages = read_pages(tab, list, selector)
    expect pages.all(it => 0 < it.size <= 50)
    expect pages.flat_map(it => it) == listed.map(at => files[at].name)
  }
}

test "the plan turns back a page when the last job on its last page is done" {
  set_time_limit(60s)
  tab = open_page()
  many = many_works(26)
  files = many.holdings.filter(it => it.name != "Thumbnails" and it.id != 10)
  store(tab, json.encode(Archive.of(many.workshop, files)))
  go_to(tab, "Plan")
  tab.click(pager_button("jobs", "Page 2"))
  expect tab.texts(css(".job .step-number")) == ["51"]
  tab.click("Record as done: Web images")
  expect tab.count(css(".job")) == 50 and tab.count(pager_button("jobs", "Page 1")) == 0
}

test "a job may wait for one on an earlier page, and recording a job stays on its page" {
  set_time_limit(120s)
  tab = open_page()
  open(tab, json.encode(many_works(30)))
  expect tab.texts(css("dialog h2")) == ["Open this collection of 540 files?"]
  tab.click("Replace")
  go_to(tab, "Plan")
  tab.click(css("nav[aria-label=\"More jobs\"] [aria-label=\"Next page\"]"))
  expect tab.texts(css(".job .step-number")) == List.filled_by(40, at => "{51 + at}")
  expect tab.texts(css(".job:nth-child(11) :is(.step-number, h4, small.cause)"))
    == ["61", "Thumbnails", "Waits for step 31"]
  tab.click(css(".job:first-child .heading > button"))
  expect tab.texts(css(".job .step-number")) == List.filled_by(39, at => "{51 + at}")
}

// Adds what an image editor can do to any file, as one conversion for each setting.
fn with_an_editor(take workshop: Workshop) -> Workshop {
  var tools = List<Conversion>()
  for format in workshop.formats.keys() {
    tools.push(Conversion { name: "Save as {format}", writes: format, effects: keeps })
  }

  for quality in Quality.all {
    for effect in effect_words.effects_for(quality) {
      var tool = Conversion { name: "Tool {tools.size}", effects: keeps }
      tool.effects.of(quality) = effect
      tools.push(tool)
    }
  }

  var fuller = workshop
  for at, tool in tools { fuller.conversions[100 + at] = tool }
  fuller
}

test "a library with many small conversions gets its plan in good time" {
  set_time_limit(30s)
  many = many_works(30)
  archive = Archive.of(with_an_editor(many.workshop), many.holdings) else panic("it fits")
  plan = plan_for(Assessment.of(archive))
  expect (plan.jobs.size, plan.beyond_reach.size) == (90, 30)
}

test "random use never breaks the page" {
  set_time_limit(120s)
  open_page().run_random_steps(150)
}
