// A form or a question can stay open while another tab changes what it's about. A form saves what
// the officer chose, or nothing, though a removed record's id is given out again. Neither writes
// over a change that it hasn't shown.
import json
import test_tabs { BrowserTab, css }
import ../rules/archive { Archive }
import ../rules/conversion { Conversion }
import ../rules/edition { Edition, Sort }
import ../rules/edits { with_conversion, with_file, with_format, with_place }
import ../rules/fixtures { archive_of, corrected, damaged, keeps, made }
import ../rules/holding { Holding }
import ../rules/workshop { Format, Place }
import ../sample
import ../test_kit/readings { inspected, names, not_recorded, place_of, problem, saved, status }
import ../test_kit/sample_ids {
  chart, cropped_pages, e_book, exhibition_master, first_added, herbal, page_images, reading_copy,
  reading_room_edition, second_added, tide_tables,
}
import ../test_kit/steps {
  add_conversion, add_copy, add_format, add_place, ask_to_remove, begin_copy, begin_edit, choose,
  descendants_too, go_to, mark, no_place, open, open_page, retouched, select, store,
  toggle_hand_work,
}

with test_tabs

fn is_refused(tab: BrowserTab) -> Bool { problem(tab).contains("has been removed") }

test "a copy isn't saved under a file that was added in place of its source" {
  set_time_limit(60s)
  (first, second) = (open_page(), open_page())
  add_copy(first, chart, "Staging", "Verified copy")
  begin_copy(first, first_added, "Chart backup", "Verified copy")
  ask_to_remove(second, first_added)
  second.click("Remove")
  add_copy(second, tide_tables, "Tide staging", "Verified copy")
  first.click("Save")
  expect is_refused(first) and names(second).size == 19 and first.value("Name") == "Chart backup"
  first.type("Made from", "Chart of the Sound, 1788")
  first.click("Save")
  expect inspected(first, "h2") == ["Chart backup"]
  expect inspected(first, ".provenance button") == ["Chart of the Sound, 1788"]
}

fn with_a_copy_begun() -> (BrowserTab, BrowserTab) {
  (first, second) = (open_page(), open_page())
  add_place(second, "Annex")
  begin_copy(first, chart, "Small chart", "Encode as WebP")
  first.type("Place", "Annex")
  (first, second)
}

test "a copy isn't saved by a conversion that was added in place of its own" {
  set_time_limit(60s)
  (first, second) = with_a_copy_begun()
  go_to(second, "Conversions")
  second.click("Remove Encode as WebP")
  add_conversion(second, "Mirror", [])
  first.click("Save")
  expect is_refused(first) and names(second).size == 18
}

test "a copy isn't saved in a place that was added in place of its own" {
  set_time_limit(60s)
  (first, second) = with_a_copy_begun()
  second.click("Remove Annex")
  add_place(second, "Cellar")
  first.click("Save")
  expect is_refused(first) and names(first).size == 18
}

test "a file's form is refused if another tab has removed its place" {
  set_time_limit(60s)
  (first, second) = (open_page(), open_page())
  add_place(second, "Annex")
  first.click("Edit this file")
  first.type("Place", "Annex")
  second.click("Remove Annex")
  first.click("Save")
  expect first.has_text(css("dialog .alert"), "That place has been removed")
  first.type("Place", no_place)
  first.click("Save")
  expect place_of(first, exhibition_master) == not_recorded
}

test "a conversion's form asks for a name, and then for a format in place of one that has gone" {
  set_time_limit(60s)
  (first, second) = (open_page(), open_page())
  add_format(second, "PNG")
  go_to(first, "Conversions")
  first.click("Add a conversion")
  first.type("Reads", "PNG")
  first.click(css("[role=option]", text: "PNG"))
  second.click("Remove PNG")
  expect first.has_text(css(".chip"), "A format that has been removed")
  first.click("Save")
  expect problem(first) == "Give it a name."
  first.type("Conversion’s name", "Flatten")
  first.click("Save")
  expect problem(first)
    == "A format that you chose has been removed, or the whole collection replaced. Choose again."
  first.type("Reads", "TIFF")
  first.click(css("[role=option]", text: "TIFF"))
  first.click("Save")
  expect first.texts(css(".conversion > *"))[28..] == ["Flatten", "TIFF → the same"]
}

test "a file that another tab removes isn't brought back by a form left open" {
  (first, second) = (open_page(), open_page())
  first.click("Edit this file")
  second.click("Remove this file")
  second.click("Remove")
  first.click("Save")
  expect first.has_text(css("dialog .alert"), "has been removed") and names(second).size == 17
}

test "a form whose own record has gone says that before it asks for a name" {
  set_time_limit(60s)
  (first, second) = (open_page(), open_page())
  add_place(first, "Annex")
  first.click("Edit Annex")
  first.type("Place’s name", "")
  go_to(second, "Places")
  second.click("Remove Annex")
  first.click("Save")
  expect problem(first)
    == "This has been removed since you began to edit it, or the whole collection replaced."
}

test "another tab's change to something else doesn't stop a copy from being saved" {
  set_time_limit(60s)
  (first, second) = with_a_copy_begun()
  go_to(second, "Outline")
  mark(second, e_book, "Damaged")
  first.click("Save")
  expect inspected(first, ".provenance button") == ["Chart of the Sound, 1788"]
  expect first.has_text(css(".inspector .provenance"), "Encode as WebP")
  expect inspected(first, ".whereabouts") == ["Annex"]
}

test "another tab's Undo takes a form's choice away, and its Redo brings it back, but a twin doesn't" {
  set_time_limit(60s)
  (first, second) = (open_page(), open_page())
  add_copy(second, chart, "Staging", "Verified copy")
  begin_copy(first, first_added, "Chart backup", "Verified copy")
  second.click("Undo")
  first.click("Save")
  expect is_refused(first)
  second.click("Redo")
  expect not is_refused(first)
  second.click("Undo")
  add_copy(second, chart, "Staging", "Verified copy")
  first.click("Save")
  expect is_refused(first) and names(second).size == 19
  expect first.texts(css("dialog option:checked"))[0] == "A file that has been removed"
}

test "renaming a chosen file, or marking it damaged, doesn't make it another" {
  set_time_limit(60s)
  (first, second) = (open_page(), open_page())
  begin_copy(first, chart, "Chart backup", "Verified copy")
  mark(second, chart, "Damaged")
  second.click("Edit this file")
  second.type("Name", "Sound chart")
  second.click("Save")
  first.click("Save")
  expect inspected(first, ".provenance button") == ["Sound chart"]
}

test "starting with no files keeps a chosen format, and loading the sample doesn't" {
  set_time_limit(60s)
  (first, second) = (open_page(), open_page())
  for item in ["Start with no files", "Load the sample"] {
    first.click("Add an original")
    first.type("Name", "Parish map")
    first.type("Format", "TIFF")
    choose(second, item)
    second.click("Replace")
    first.click("Save")
    expect is_refused(first) == (item == "Load the sample")
    expect names(second).has("Parish map") == (item == "Start with no files")
  }
}

test "loading the sample over an untouched one changes nothing, so an open form still saves" {
  set_time_limit(60s)
  (first, second) = (open_page(), open_page())
  begin_copy(second, chart, "Chart backup", "Verified copy")
  choose(first, "Load the sample")
  expect first.texts(css("dialog h2")) == ["Go back to the sample?"]
  first.click("Replace")
  expect first.is_disabled("Undo") and names(first).size == 18
  second.click("Save")
  expect names(first).size == 19 and names(second).has("Chart backup")

  choose(first, "Start with no files")
  first.click("Download it first")
  first.press("escape")
  expect first.count(css("dialog")) == 0 and names(first).size == 19
}

test "a save by an earlier release, which has no stamps, counts as a new collection" {
  tab = open_page()
  store(tab, with_spares())
  begin_copy(tab, first_added, "Chart backup", "Verified copy")
  store(tab, with_spares().replace("Spare", "Tide staging"))
  tab.click("Save")
  expect is_refused(tab)
}

// Every way in which a form can name a record. `field` is where it can be chosen again.
table Mention       | sort: Sort  | name_field: Str     | field: Str? {
  source            | :file       | "Name"              | "Made from"
  conversion        | :conversion | "Name"              | "By the conversion"
  format            | :format     | "Name"              | "Format"
  place             | :place      | "Name"              | "Place"
  reads             | :format     | "Conversion’s name" | "Reads"
  writes            | :format     | "Conversion’s name" | "Writes"
  descendant        | :file       | "Name"              | none
  edited_file       | :file       | "Name"              | none
  edited_conversion | :conversion | "Conversion’s name" | none
  edited_format     | :format     | "Format’s name"     | none
  edited_place      | :place      | "Place’s name"      | none
}

// The sample, with a spare record of each sort that has the highest id.
fn with_spares() -> Text {
  start = sample.collection()
  var workshop = start.workshop, files = start.holdings
  workshop.conversions[15] = Conversion { name: "Spare", effects: keeps }
  workshop.formats[9] = Format { name: "Spare" }
  workshop.places[4] = Place { name: "Spare" }
  files[chart - 1].name = "Chart"
  files.insert(15, Holding { ..made(first_added, chart, 1), name: "Spare" })
  json.encode(archive_of(files, workshop: workshop))
}

fn choose_spare(tab: BrowserTab, mention: Mention) {
  field = mention.field else return
  tab.type(field, if mention == :source { "Spare (Chart)" } else { "Spare" })
  if mention == :reads { tab.click(css("[role=option]", text: "Spare")) }
}

fn begin_naming(tab: BrowserTab, mention: Mention) {
  match mention {
    :source | :conversion | :place => begin_copy(tab, chart, "", "Verified copy")
    :format => tab.click("Add an original")
    :reads | :writes => {
      go_to(tab, "Conversions")
      tab.click("Add a conversion")
    }
    :descendant | :edited_file => {
      begin_edit(tab, if mention == :descendant { chart } else { first_added })
      if mention == :descendant { tab.click(descendants_too) }
    }
    :edited_conversion | :edited_format | :edited_place => {
      go_to(tab, screen_for(mention.sort))
      tab.click("Edit Spare")
    }
  }

  choose_spare(tab, mention)
  tab.type(mention.name_field, "Typed")
}

table screen_for(sort: Sort) -> Str {
  :file       => "Outline"
  :conversion => "Conversions"
  :format     => "Formats"
  :place      => "Places"
}

// The new spare has the old one's id, and is like it in every way.
fn remove_and_add_spare(tab: BrowserTab, sort: Sort) {
  go_to(tab, screen_for(sort))
  if sort == :file { select(tab, first_added) }
  tab.click(if sort == :file { "Remove this file" } else { "Remove Spare" })
  match sort {
    :file => {
      tab.click("Remove")
      add_copy(tab, chart, "Spare", "Verified copy")
    }
    :conversion => add_conversion(tab, "Spare", [])
    :place => add_place(tab, "Spare")
    :format => add_format(tab, "Spare")
  }
}

// The second tab is in another browser, so that the first only hears how things ended up, as a tab
// that was asleep would.
fn tabs_with_spares() -> (BrowserTab, BrowserTab) {
  (first, second) = (open_page(), open_page(browser: "other"))
  for tab in [first, second] { store(tab, with_spares()) }
  (first, second)
}

test "whatever a form names, Save is refused once that has gone, until it's chosen again" {
  set_time_limit(120s)
  (mention, is_replaced) = (each(Mention.all), each(false, true))
  (first, second) = tabs_with_spares()
  begin_naming(first, mention)
  if is_replaced {
    open(second, with_spares().replace("E-book", "Their e-book"))
    second.click("Replace")
  } else {
    remove_and_add_spare(second, mention.sort)
  }

  store(first, saved(second))
  first.click("Save")
  expect first.count(css("dialog .alert")) == 1 and saved(first) == saved(second)
  expect first.value(mention.name_field) == "Typed"
  if mention.field is none { return }

  // A new collection takes the form's other choices with it.
  if is_replaced and mention is :conversion | :place { first.type("Made from", "Chart") }
  if is_replaced and mention is :source | :place {
    first.type("By the conversion", "Verified copy")
  }

  choose_spare(first, mention)
  first.click("Save")
  expect first.count(css("dialog")) == 0 and saved(first).contains("Typed")
}

test "whatever a form names, it's saved if only other records have gone" {
  set_time_limit(120s)
  mention = each(Mention.all)
  (first, second) = tabs_with_spares()
  begin_naming(first, mention)
  remove_and_add_spare(second, if mention.sort == :place { :format } else { :place })
  store(first, saved(second))
  first.click("Save")
  expect first.count(css("dialog")) == 0 and saved(first).contains("Typed")
}

test "the plan forgets a place that's removed, so the next to be added isn't taken for it" {
  set_time_limit(60s)
  (first, second) = (open_page(), open_page())
  add_place(second, "Annex")
  go_to(first, "Plan")
  first.type("Place for new copies", "Annex")
  second.click("Remove Annex")
  add_place(second, "Shelf")
  first.click("Record as done: Web images")
  go_to(first, "Outline")
  expect place_of(first, first_added) == not_recorded
}

test "the plan forgets a place that has gone, even if it only hears once a twin has been added" {
  set_time_limit(60s)
  (first, second) = tabs_with_spares()
  go_to(first, "Plan")
  first.type("Place for new copies", "Spare")
  remove_and_add_spare(second, :place)
  store(first, saved(second))
  first.click("Record as done: Web images")
  go_to(first, "Outline")
  expect place_of(first, second_added) == not_recorded
}

test "renaming a file doesn't erase hand work that another tab has recorded since" {
  set_time_limit(60s)
  (first, second) = (open_page(), open_page())
  begin_edit(first, cropped_pages)
  first.type("Name", "Trimmed pages")
  toggle_hand_work(second, cropped_pages, retouched)
  first.click("Save")
  expect status(second, cropped_pages) == "Irreplaceable"
  expect first.has_text(css("dialog .alert"), "Another tab has changed this")
  expect first.value("Name") == "Trimmed pages"
}

test "renaming a conversion doesn't switch it on again after another tab has switched it off" {
  set_time_limit(60s)
  (first, second) = (open_page(), open_page())
  for tab in [first, second] { go_to(tab, "Conversions") }
  first.click("Edit Move DjVu to PDF")
  first.type("Conversion’s name", "DjVu to PDF")
  second.click("Move DjVu to PDF is available")
  first.click("Save")
  go_to(second, "Outline")
  expect status(second, reading_room_edition) == "Can’t be remade"
  expect first.has_text(css("dialog .alert"), "Another tab has changed this")
}

test "renaming a format keeps what another tab has set since, but is refused if that renamed it" {
  set_time_limit(60s)
  (first, second) = (open_page(), open_page())
  for tab in [first, second] { go_to(tab, "Formats") }
  first.click("Edit JPEG")
  expect first.texts(css("dialog h2")) == ["Rename the format"]
  first.type("Format’s name", "JFIF")
  second.click("JPEG is obsolete")
  first.click("Save")
  expect first.attribute("JFIF is obsolete", "aria-pressed") == "true"
  expect first.texts(css("[aria-label=\"Successor of JFIF\"] option:checked")) == ["WebP"]

  for tab in [first, second] { tab.click("Edit PDF") }
  second.type("Format’s name", "PDF/A")
  second.click("Save")
  first.click("Save")
  expect problem(first)
    == "Another tab has changed this since you began to edit it. Cancel, and edit it again."
}

test "a descendant isn't placed if another tab added it after the box was ticked" {
  set_time_limit(60s)
  (first, second) = (open_page(), open_page())
  begin_edit(first, page_images)
  first.click(descendants_too)
  add_copy(second, reading_copy, "Second copy", "Verified copy")
  first.click("Save")
  expect first.has_text(css("dialog .alert"), "Another tab has changed this")
  expect place_of(second, first_added) == not_recorded
}

test "removing a file doesn't take a copy that another tab added after the question was asked" {
  set_time_limit(60s)
  (first, second) = (open_page(), open_page())
  ask_to_remove(first, reading_copy)
  add_copy(second, reading_copy, "Second copy", "Verified copy")
  first.click("Remove")
  expect names(second).has("Second copy")
  expect first.has_text(css(".toasts"), "Another tab has changed the collection")
}

test "a question is refused if another tab has removed the files that it names" {
  set_time_limit(60s)
  (first, second) = (open_page(), open_page())
  ask_to_remove(first, cropped_pages)
  ask_to_remove(second, herbal)
  second.click("Remove")
  first.click("Remove just this file")
  expect first.has_text(css(".toasts"), "Another tab has changed the collection")
  expect names(first).size == 10 and names(second).size == 10
}

table Waiting     | button: Str {
  file_form       | "Save"
  conversion_form | "Save"
  format_form     | "Save"
  place_form      | "Save"
  removal         | "Remove"
  single_removal  | "Remove just this file"
  place_loss      | "Mark lost"
  emptying        | "Replace"
  reloading       | "Replace"
}

// Each is about the sample's first format or place, its third conversion or file, or all of it.
fn begin_waiting(tab: BrowserTab, waiting: Waiting) {
  match waiting {
    :file_form | :removal | :single_removal => {
      select(tab, cropped_pages)
      tab.click(if waiting == :file_form { "Edit this file" } else { "Remove this file" })
    }
    :conversion_form => {
      go_to(tab, "Conversions")
      tab.click("Edit Unpack to TIFF")
    }
    :format_form => {
      go_to(tab, "Formats")
      tab.click("Edit TIFF")
    }
    :place_form => {
      go_to(tab, "Places")
      tab.click("Edit Main store")
    }
    :place_loss => {
      go_to(tab, "Places")
      tab.click("Mark this place lost")
    }
    :emptying => choose(tab, "Start with no files")
    :reloading => choose(tab, "Load the sample")
  }
}

// Returns the sample with each field in turn changed, in the record that's being waited on.
fn changes_under(waiting: Waiting) -> List<Archive> {
  start = sample.collection()
  (file, tool) = (start.holdings[2], start.workshop.conversions[3])
  format = start.workshop.formats[1]
  changed = match waiting {
    :file_form => [
      Holding { ..file, name: "Theirs" },
      Holding { ..file, origin: made(3, 2, 3).origin },
      Holding { ..file, is_master: true },
      Holding { ..file, replaces: 2 },
      Holding { ..file, requirements: holding.Requirements { accepts_foreign_retouching: true } },
      Holding { ..file, place: 2 },
      Holding { ..file, place: none },
      corrected(file, :image),
      damaged(file),
    ].map(it => with_file(start, it))
    :conversion_form => [
      Conversion { ..tool, name: "Theirs" },
      Conversion { ..tool, reads: [] },
      Conversion { ..tool, writes: none },
      Conversion { ..tool, effects: keeps },
      Conversion { ..tool, least_resolution: 3 },
      Conversion { ..tool, is_available: false },
    ].map(it => with_conversion(start, 3, it))
    :format_form => [
      Format { ..format, name: "Theirs" },
      Format { ..format, standing: :obsolete },
      Format { ..format, successor: none },
    ].map(it => with_format(start, 1, it))
    :place_form => [with_place(start, 1, Place { name: "Theirs" })].list()
    :place_loss => [with_file(start, Holding { ..start.holdings[1], place: 1 })].list()
    :removal | :single_removal | :emptying | :reloading =>
      [with_file(start, made(first_added, cropped_pages, 1))].list()
  }

  changed.map(it => it else panic("it fits"))
}

// The officer has typed nothing, and hasn't seen the change, so there's nothing to weigh against
// it.
test "whatever another tab changes is still there after Save, Remove or Replace" {
  set_time_limit(120s)
  waiting = each(Waiting.all)
  (tab, start) = (open_page(), Edition.of(sample.collection(), 0))
  for theirs in changes_under(waiting) {
    store(tab, json.encode(start))
    begin_waiting(tab, waiting)
    store(tab, json.encode(start.edited_to(theirs, 1)))
    tab.click(waiting.button)
    expect json.try_decode<Archive>(saved(tab)) == theirs
    if tab.count(css("dialog")) > 0 { tab.press("escape") }
  }
}
