// Collections of hundreds or thousands of files, and a workshop with many conversions.
import json
import test_tabs { css }
import ../effect_words
import ../rules/archive { Archive }
import ../rules/assessment { Assessment }
import ../rules/conversion { Conversion }
import ../rules/fixtures { keeps }
import ../rules/plan { plan_for }
import ../rules/quality { Quality }
import ../rules/workshop { Workshop }
import ../test_kit/many_works { many_works }
import ../test_kit/sample_ids { cropped_pages, e_book }
import ../test_kit/steps { ask_to_remove, go_to, mark, open_page, store }

with test_tabs

test "a collection of 540 files is assessed in full" {
  set_time_limit(120s)
  tab = open_page()
  store(tab, json.encode(many_works(30)))
  mark(tab, e_book, "Damaged")
  expect tab.texts(css(".summary > span"))
    == ["540 files", "60 false masters", "91 to remake", "30 that can’t be remade"]
}

test "5,004 files in three places get their forecasts" {
  set_time_limit(240s)
  tab = open_page()
  store(tab, json.encode(many_works(278)))
  go_to(tab, "Places")
  expect tab.texts(css(".forecast h4"))
    == ["Rescue list 834", "Lost for good 1,112", "Could be remade 556", "Already replaced 0"]
}

test "just one of 5,004 files is removed" {
  set_time_limit(240s)
  tab = open_page()
  store(tab, json.encode(many_works(278)))
  ask_to_remove(tab, cropped_pages)
  tab.click("Remove just this file")
  expect tab.texts(css(".summary > span"))
    == ["5,003 files", "556 false masters", "834 to remake", "278 that can’t be remade"]
}

// Adds what an image editor can do to any file, as one conversion for each setting.
fn with_an_editor(take workshop: Workshop) -> Workshop {
  var tools = List<Conversion>()
  for format in workshop.formats.keys() {
    tools.push(Conversion { name: "Save as {format}", writes: format, effects: keeps })
  }

  for quality in Quality.all {
    for effect in effect_words.effects_for(quality) {
      var tool = Conversion { name: "Tool {tools.size}", effects: keeps }
      tool.effects.of(quality) = effect
      tools.push(tool)
    }
  }

  var fuller = workshop
  for at, tool in tools { fuller.conversions[100 + at] = tool }
  fuller
}

test "a library with many small conversions gets its plan in good time" {
  set_time_limit(30s)
  many = many_works(30)
  archive = Archive.of(with_an_editor(many.workshop), many.holdings) else panic("it fits")
  plan = plan_for(Assessment.of(archive))
  expect (plan.jobs.size, plan.beyond_reach.size) == (90, 30)
}
