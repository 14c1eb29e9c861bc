// A form saves what the officer chose, or nothing, though a removed record's id is given out again.
import json
import test_tabs { BrowserTab, css }
import ./readings { inspected, names, place_of, problem, saved }
import ./rules/conversion { Conversion }
import ./rules/edition { Sort }
import ./rules/fixtures { archive_of, keeps, made }
import ./rules/holding { Holding }
import ./rules/workshop { Format, Place }
import ./sample
import ./sample_ids { chart, e_book, first_added, second_added, tide_tables }
import ./steps {
  add_conversion, add_copy, add_format, add_place, ask_to_remove, begin_copy, begin_edit, choose,
  descendants_too, go_to, mark, open, open_page, select, store,
}

with test_tabs

fn is_refused(tab: BrowserTab) -> Bool { problem(tab).contains("has been removed") }

test "a copy isn't saved under a file that was added in place of its source" {
  set_time_limit(60s)
  (first, second) = (open_page(), open_page())
  add_copy(first, chart, "Staging", "Verified copy")
  begin_copy(first, first_added, "Chart backup", "Verified copy")
  ask_to_remove(second, first_added)
  second.click("Remove")
  add_copy(second, tide_tables, "Tide staging", "Verified copy")
  first.click("Save")
  expect is_refused(first) and names(second).size == 19 and first.value("Name") == "Chart backup"
  first.type("Made from", "Chart of the Sound, 1788")
  first.click("Save")
  expect inspected(first, "h2") == ["Chart backup"]
  expect inspected(first, ".provenance button") == ["Chart of the Sound, 1788"]
}

fn with_a_copy_begun() -> (BrowserTab, BrowserTab) {
  (first, second) = (open_page(), open_page())
  add_place(second, "Annex")
  begin_copy(first, chart, "Small chart", "Encode as WebP")
  first.type("Place", "Annex")
  (first, second)
}

test "nor by a conversion that was added in place of its own" {
  set_time_limit(60s)
  (first, second) = with_a_copy_begun()
  go_to(second, "Conversions")
  second.click("Remove Encode as WebP")
  add_conversion(second, "Mirror", [])
  first.click("Save")
  expect is_refused(first) and names(second).size == 18
}

test "nor in a place that was added in place of its own" {
  set_time_limit(60s)
  (first, second) = with_a_copy_begun()
  second.click("Remove Annex")
  add_place(second, "Cellar")
  first.click("Save")
  expect is_refused(first) and names(first).size == 18
}

test "a change to something else doesn't stop it" {
  set_time_limit(60s)
  (first, second) = with_a_copy_begun()
  go_to(second, "Outline")
  mark(second, e_book, "Damaged")
  first.click("Save")
  expect inspected(first, ".provenance button") == ["Chart of the Sound, 1788"]
  expect first.has_text(css(".inspector .provenance"), "Encode as WebP")
  expect inspected(first, ".whereabouts") == ["Annex"]
}

test "the other tab's Undo takes a choice away, and its Redo brings that back, but a twin doesn't" {
  set_time_limit(60s)
  (first, second) = (open_page(), open_page())
  add_copy(second, chart, "Staging", "Verified copy")
  begin_copy(first, first_added, "Chart backup", "Verified copy")
  second.click("Undo")
  first.click("Save")
  expect is_refused(first)
  second.click("Redo")
  expect not is_refused(first)
  second.click("Undo")
  add_copy(second, chart, "Staging", "Verified copy")
  first.click("Save")
  expect is_refused(first) and names(second).size == 19
  expect first.texts(css("dialog option:checked"))[0] == "A file that has been removed"
}

test "renaming a chosen file, or marking it damaged, doesn't make it another" {
  set_time_limit(60s)
  (first, second) = (open_page(), open_page())
  begin_copy(first, chart, "Chart backup", "Verified copy")
  mark(second, chart, "Damaged")
  second.click("Edit this file")
  second.type("Name", "Sound chart")
  second.click("Save")
  first.click("Save")
  expect inspected(first, ".provenance button") == ["Sound chart"]
}

test "starting with no files keeps a chosen format, and loading the sample doesn't" {
  set_time_limit(60s)
  (first, second) = (open_page(), open_page())
  for item in ["Start with no files", "Load the sample"] {
    first.click("Add an original")
    first.type("Name", "Parish map")
    first.type("Format", "TIFF")
    choose(second, item)
    second.click("Replace")
    first.click("Save")
    expect is_refused(first) == (item == "Load the sample")
    expect names(second).has("Parish map") == (item == "Start with no files")
  }
}

test "a save by an earlier release, which has no stamps, counts as a new collection" {
  tab = open_page()
  store(tab, with_spares())
  begin_copy(tab, first_added, "Chart backup", "Verified copy")
  store(tab, with_spares().replace("Spare", "Tide staging"))
  tab.click("Save")
  expect is_refused(tab)
}

// Every way in which a form can name a record. `field` is where it can be chosen again.
table Mention       | sort: Sort  | name_field: Str     | field: Str? {
  source            | :file       | "Name"              | "Made from"
  conversion        | :conversion | "Name"              | "By the conversion"
  format            | :format     | "Name"              | "Format"
  place             | :place      | "Name"              | "Place"
  reads             | :format     | "Conversion’s name" | "Reads"
  writes            | :format     | "Conversion’s name" | "Writes"
  descendant        | :file       | "Name"              | none
  edited_file       | :file       | "Name"              | none
  edited_conversion | :conversion | "Conversion’s name" | none
  edited_format     | :format     | "Format’s name"     | none
  edited_place      | :place      | "Place’s name"      | none
}

// The sample, with a spare record of each sort that has the highest id.
fn with_spares() -> Text {
  start = sample.collection()
  var workshop = start.workshop, files = start.holdings
  workshop.conversions[15] = Conversion { name: "Spare", effects: keeps }
  workshop.formats[9] = Format { name: "Spare" }
  workshop.places[4] = Place { name: "Spare" }
  files[chart - 1].name = "Chart"
  files.insert(15, Holding { ..made(first_added, chart, 1), name: "Spare" })
  json.encode(archive_of(files, workshop: workshop))
}

fn choose_spare(tab: BrowserTab, mention: Mention) {
  field = mention.field else return
  tab.type(field, if mention == :source { "Spare (Chart)" } else { "Spare" })
  if mention == :reads { tab.click(css("[role=option]", text: "Spare")) }
}

fn begin(tab: BrowserTab, mention: Mention) {
  match mention {
    :source | :conversion | :place => begin_copy(tab, chart, "", "Verified copy")
    :format => tab.click("Add an original")
    :reads | :writes => {
      go_to(tab, "Conversions")
      tab.click("Add a conversion")
    }
    :descendant | :edited_file => {
      begin_edit(tab, if mention == :descendant { chart } else { first_added })
      if mention == :descendant { tab.click(descendants_too) }
    }
    :edited_conversion | :edited_format | :edited_place => {
      go_to(tab, screen_for(mention.sort))
      tab.click("Edit Spare")
    }
  }

  choose_spare(tab, mention)
  tab.type(mention.name_field, "Typed")
}

table screen_for(sort: Sort) -> Str {
  :file       => "Outline"
  :conversion => "Conversions"
  :format     => "Formats"
  :place      => "Places"
}

// The new spare has the old one's id, and is like it in every way.
fn remove_and_add_spare(tab: BrowserTab, sort: Sort) {
  go_to(tab, screen_for(sort))
  if sort == :file { select(tab, first_added) }
  tab.click(if sort == :file { "Remove this file" } else { "Remove Spare" })
  match sort {
    :file => {
      tab.click("Remove")
      add_copy(tab, chart, "Spare", "Verified copy")
    }
    :conversion => add_conversion(tab, "Spare", [])
    :place => add_place(tab, "Spare")
    :format => add_format(tab, "Spare")
  }
}

// The second tab is in another browser, so that the first only hears how things ended up, as a tab
// that was asleep would.
fn tabs_with_spares() -> (BrowserTab, BrowserTab) {
  (first, second) = (open_page(), open_page(browser: "other"))
  for tab in [first, second] { store(tab, with_spares()) }
  (first, second)
}

test "whatever a form names, Save is refused once that has gone, until it's chosen again" {
  set_time_limit(120s)
  (mention, is_replaced) = (each(Mention.all), each(false, true))
  (first, second) = tabs_with_spares()
  begin(first, mention)
  if is_replaced {
    open(second, with_spares().replace("E-book", "Their e-book"))
    second.click("Replace")
  } else {
    remove_and_add_spare(second, mention.sort)
  }

  store(first, saved(second))
  first.click("Save")
  expect first.count(css("dialog .alert")) == 1 and saved(first) == saved(second)
  expect first.value(mention.name_field) == "Typed"
  if mention.field is none { return }

  // A new collection takes the form's other choices with it.
  if is_replaced and mention is :conversion | :place { first.type("Made from", "Chart") }
  if is_replaced and mention is :source | :place {
    first.type("By the conversion", "Verified copy")
  }

  choose_spare(first, mention)
  first.click("Save")
  expect first.count(css("dialog")) == 0 and saved(first).contains("Typed")
}

test "and it's saved if only other records have gone" {
  set_time_limit(120s)
  mention = each(Mention.all)
  (first, second) = tabs_with_spares()
  begin(first, mention)
  remove_and_add_spare(second, if mention.sort == :place { :format } else { :place })
  store(first, saved(second))
  first.click("Save")
  expect first.count(css("dialog")) == 0 and saved(first).contains("Typed")
}

test "the plan forgets a place that has gone, even if it only hears once a twin has been added" {
  set_time_limit(60s)
  (first, second) = tabs_with_spares()
  go_to(first, "Plan")
  first.type("Place for new copies", "Spare")
  remove_and_add_spare(second, :place)
  store(first, saved(second))
  first.click("Record as done: Web images")
  go_to(first, "Outline")
  expect place_of(first, second_added) == "Place not recorded"
}

test "renaming a format keeps what another tab has set since, but is refused if that renamed it" {
  set_time_limit(60s)
  (first, second) = (open_page(), open_page())
  for tab in [first, second] { go_to(tab, "Formats") }
  first.click("Edit JPEG")
  expect first.texts(css("dialog h2")) == ["Rename the format"]
  first.type("Format’s name", "JFIF")
  second.click("JPEG is obsolete")
  first.click("Save")
  expect first.attribute("JFIF is obsolete", "aria-pressed") == "true"
  expect first.texts(css("[aria-label=\"Successor of JFIF\"] option:checked")) == ["WebP"]

  for tab in [first, second] { tab.click("Edit PDF") }
  second.type("Format’s name", "PDF/A")
  second.click("Save")
  first.click("Save")
  expect problem(first)
    == "Another tab has changed this since you began to edit it. Cancel, and edit it again."
}

test "a form whose own record has gone says that before it asks for a name" {
  set_time_limit(60s)
  (first, second) = (open_page(), open_page())
  add_place(first, "Annex")
  first.click("Edit Annex")
  first.type("Place’s name", "")
  go_to(second, "Places")
  second.click("Remove Annex")
  first.click("Save")
  expect problem(first)
    == "This has been removed since you began to edit it, or the whole collection replaced."
}

test "a conversion's form asks for a name, and then for a format in place of one that has gone" {
  set_time_limit(60s)
  (first, second) = (open_page(), open_page())
  add_format(second, "PNG")
  go_to(first, "Conversions")
  first.click("Add a conversion")
  first.type("Reads", "PNG")
  first.click(css("[role=option]", text: "PNG"))
  second.click("Remove PNG")
  expect first.has_text(css(".chip"), "A format that has been removed")
  first.click("Save")
  expect problem(first) == "Give it a name."
  first.type("Conversion’s name", "Flatten")
  first.click("Save")
  expect problem(first)
    == "A format that you chose has been removed, or the whole collection replaced. Choose again."
  first.type("Reads", "TIFF")
  first.click(css("[role=option]", text: "TIFF"))
  first.click("Save")
  expect first.texts(css(".conversion > *"))[28..] == ["Flatten", "TIFF → the same"]
}

test "loading the sample over an untouched one changes nothing, so an open form still saves" {
  set_time_limit(60s)
  (first, second) = (open_page(), open_page())
  begin_copy(second, chart, "Chart backup", "Verified copy")
  choose(first, "Load the sample")
  expect first.texts(css("dialog h2")) == ["Go back to the sample?"]
  first.click("Replace")
  expect first.is_disabled("Undo") and names(first).size == 18
  second.click("Save")
  expect names(first).size == 19 and names(second).has("Chart backup")

  choose(first, "Start with no files")
  first.click("Download it first")
  first.press("escape")
  expect first.count(css("dialog")) == 0 and names(first).size == 19
}
