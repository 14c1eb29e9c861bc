// A form or a question can stay open while another tab changes what it's about.
import json
import test_tabs { BrowserTab, css }
import ./readings { names, saved, status }
import ./rules/archive { Archive }
import ./rules/conversion { Conversion }
import ./rules/edition { Edition }
import ./rules/edits { with_conversion, with_file, with_format, with_place }
import ./rules/fixtures { corrected, damaged, keeps, made }
import ./rules/holding { Holding }
import ./rules/workshop { Format, Place }
import ./sample
import ./sample_ids { cropped_pages, first_added, reading_copy, reading_room_edition }
import ./steps {
  add_copy, ask_to_remove, begin_edit, choose, go_to, open_page, retouched, select, store,
  toggle_hand_work,
}

with test_tabs

test "renaming a file doesn't erase hand work that another tab has recorded since" {
  set_time_limit(60s)
  (first, second) = (open_page(), open_page())
  begin_edit(first, cropped_pages)
  first.type("Name", "Trimmed pages")
  toggle_hand_work(second, cropped_pages, retouched)
  first.click("Save")
  expect status(second, cropped_pages) == "Irreplaceable"
  expect first.has_text(css("dialog .alert"), "Another tab has changed this")
  expect first.value("Name") == "Trimmed pages"
}

test "renaming a conversion doesn't switch it on again after another tab has switched it off" {
  set_time_limit(60s)
  (first, second) = (open_page(), open_page())
  for tab in [first, second] { go_to(tab, "Conversions") }
  first.click("Edit Move DjVu to PDF")
  first.type("Conversion’s name", "DjVu to PDF")
  second.click("Move DjVu to PDF is available")
  first.click("Save")
  go_to(second, "Outline")
  expect status(second, reading_room_edition) == "Can’t be remade"
  expect first.has_text(css("dialog .alert"), "Another tab has changed this")
}

test "removing a file doesn't take a copy that another tab added after the question was asked" {
  set_time_limit(60s)
  (first, second) = (open_page(), open_page())
  ask_to_remove(first, reading_copy)
  add_copy(second, reading_copy, "Second copy", "Verified copy")
  first.click("Remove")
  expect names(second).has("Second copy")
  expect first.has_text(css(".toasts"), "Another tab has changed the collection")
}

table Waiting     | button: Str {
  file_form       | "Save"
  conversion_form | "Save"
  format_form     | "Save"
  place_form      | "Save"
  removal         | "Remove"
  single_removal  | "Remove just this file"
  place_loss      | "Mark lost"
  emptying        | "Replace"
  reloading       | "Replace"
}

// Each is about the sample's first format or place, its third conversion or file, or all of it.
fn begin(tab: BrowserTab, waiting: Waiting) {
  match waiting {
    :file_form | :removal | :single_removal => {
      select(tab, cropped_pages)
      tab.click(if waiting == :file_form { "Edit this file" } else { "Remove this file" })
    }
    :conversion_form => {
      go_to(tab, "Conversions")
      tab.click("Edit Unpack to TIFF")
    }
    :format_form => {
      go_to(tab, "Formats")
      tab.click("Edit TIFF")
    }
    :place_form => {
      go_to(tab, "Places")
      tab.click("Edit Main store")
    }
    :place_loss => {
      go_to(tab, "Places")
      tab.click("Mark this place lost")
    }
    :emptying => choose(tab, "Start with no files")
    :reloading => choose(tab, "Load the sample")
  }
}

// Returns the sample with each field in turn changed, in the record that's being waited on.
fn changes_under(waiting: Waiting) -> List<Archive> {
  start = sample.collection()
  (file, tool) = (start.holdings[2], start.workshop.conversions[3])
  format = start.workshop.formats[1]
  changed = match waiting {
    :file_form => [
      Holding { ..file, name: "Theirs" },
      Holding { ..file, origin: made(3, 2, 3).origin },
      Holding { ..file, is_master: true },
      Holding { ..file, replaces: 2 },
      Holding { ..file, requirements: holding.Requirements { accepts_foreign_retouching: true } },
      Holding { ..file, place: 2 },
      Holding { ..file, place: none },
      corrected(file, :image),
      damaged(file),
    ].map(it => with_file(start, it))
    :conversion_form => [
      Conversion { ..tool, name: "Theirs" },
      Conversion { ..tool, reads: [] },
      Conversion { ..tool, writes: none },
      Conversion { ..tool, effects: keeps },
      Conversion { ..tool, least_resolution: 3 },
      Conversion { ..tool, is_available: false },
    ].map(it => with_conversion(start, 3, it))
    :format_form => [
      Format { ..format, name: "Theirs" },
      Format { ..format, standing: :obsolete },
      Format { ..format, successor: none },
    ].map(it => with_format(start, 1, it))
    :place_form => [with_place(start, 1, Place { name: "Theirs" })].list()
    :place_loss => [with_file(start, Holding { ..start.holdings[1], place: 1 })].list()
    :removal | :single_removal | :emptying | :reloading =>
      [with_file(start, made(first_added, cropped_pages, 1))].list()
  }

  changed.map(it => it else panic("it fits"))
}

// The officer has typed nothing, and hasn't seen the change, so there's nothing to weigh against
// it.
test "whatever another tab changes is still there after Save, Remove or Replace" {
  set_time_limit(120s)
  waiting = each(Waiting.all)
  (tab, start) = (open_page(), Edition.of(sample.collection(), 0))
  for theirs in changes_under(waiting) {
    store(tab, json.encode(start))
    begin(tab, waiting)
    store(tab, json.encode(start.edited_to(theirs, 1)))
    tab.click(waiting.button)
    expect json.try_decode<Archive>(saved(tab)) == theirs
    if tab.count(css("dialog")) > 0 { tab.press("escape") }
  }
}
