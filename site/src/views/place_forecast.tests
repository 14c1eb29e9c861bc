import test_tabs { BrowserTab, css }
import ../test_kit/readings { download_by, in_file, inspected, status, statuses }
import ../test_kit/sample_ids {
  browsing_images, chart, cropped_pages, e_book, exhibition_master, first_added, herbal,
  page_images, preservation_master, proofread_text, reading_copy, restored_chart, vault_copy,
}
import ../test_kit/steps {
  add_place, back_up, go_to, mark, no_place, open_page, put_in, select, show_forecast,
  with_vault_copy_remade,
}

with test_tabs

const herbal_name = "Ashcombe Herbal, 1597"
const chart_name = "Chart of the Sound, 1788"
const tide_tables_name = "Tide Tables, 2004"

fn listed(tab: BrowserTab, heading: Heading) -> List<Text> {
  tab.texts(css("[data-list={heading.name}] .title button"))
}

fn notes(tab: BrowserTab, id: Int) -> List<Text> { tab.texts(css("[data-listed=\"{id}\"] p")) }

test "Main store's forecast loses two files that each rely on the other" {
  tab = open_page()
  show_forecast(tab, "Main store")
  expect listed(tab, :lost)
    == ["Proofread text", "Browsing images", "Preservation master", "Page images"]
  expect listed(tab, :remade) == [herbal_name, "Cropped pages"]
    and listed(tab, :replaced).is_empty()
  expect notes(tab, herbal) == ["From Vault copy, in Tape vault: Unpack to TIFF."]
  expect notes(tab, cropped_pages)
    == ["From Vault copy, in Tape vault: Unpack to TIFF, then Crop and straighten."]
  expect notes(tab, proofread_text)
    == ["It needs the hand corrections made in Proofread text, which no conversion can repeat."]
  expect listed(tab, :rescue) == ["Proofread text", "Browsing images", "Page images"]
}

test "the inspector warns if an intact file would be lost with its own place" {
  tab = open_page()
  for id in [herbal, restored_chart] {
    select(tab, id)
    expect inspected(tab, "p.caution").is_empty()
  }

  select(tab, browsing_images)
  expect status(tab, browsing_images) == "Replaceable"
  expect inspected(tab, "p.caution strong") == ["Losing Main store would lose this file for good."]
  select(tab, chart)
  tab.click("See the forecast")
  expect tab.texts(css(".forecast h3")) == ["If Tape vault were lost"]
}

test "the downloaded forecast has the page's lists and reasons" {
  tab = open_page()
  show_forecast(tab, "Main store")
  expect download_by(tab, "Download the forecast") == """
    If Main store were lost

    RESCUE LIST
    - Proofread text (Ashcombe Herbal, 1597)
    - Browsing images (Harbour Gazette, 1851)
    - Page images (Tide Tables, 2004)

    LOST FOR GOOD
    - Proofread text (Ashcombe Herbal, 1597)
      It needs the hand corrections made in Proofread text, which no conversion can repeat.
    - Browsing images (Harbour Gazette, 1851)
      No available conversions lead from a surviving file of this work to JPEG.
    - Preservation master (Harbour Gazette, 1851)
      No available conversions lead from a surviving file of this work to TIFF.
    - Page images (Tide Tables, 2004)
      No available conversions lead from a surviving file of this work to TIFF.

    COULD BE REMADE
    - Ashcombe Herbal, 1597
      From Vault copy, in Tape vault: Unpack to TIFF.
    - Cropped pages (Ashcombe Herbal, 1597)
      From Vault copy, in Tape vault: Unpack to TIFF, then Crop and straighten.

    ALREADY REPLACED
    Nothing.

    """
}

fn expect_the_herbal_lost(tab: BrowserTab) {
  show_forecast(tab, "Main store")
  expect listed(tab, :lost) == [
    herbal_name,
    "Vault copy",
    "Cropped pages",
    "Proofread text",
    "Browsing images",
    "Preservation master",
    "Page images",
  ]
  expect listed(tab, :remade).is_empty() and listed(tab, :replaced).is_empty()
  expect listed(tab, :rescue) == [herbal_name, "Proofread text", "Browsing images", "Page images"]
}

test "a second copy in the same place is no help" {
  set_time_limit(60s)
  tab = open_page()
  before = statuses(tab)
  put_in(tab, vault_copy, "Main store")
  expect statuses(tab) == before
  expect_the_herbal_lost(tab)
  expect tab.count(css(".forecast .badge")) == 0
}

test "a copy with no place is struck along with its work" {
  set_time_limit(60s)
  tab = open_page()
  put_in(tab, vault_copy, no_place)
  expect_the_herbal_lost(tab)
  expect tab.texts(css(".unplaced")) == ["1 intact file has no place."]
  expect tab.texts(css(".title:has(.badge) > *"))
    == ["Vault copy", herbal_name, "Place not recorded"]
  expect download_by(tab, "Download the forecast")
    .contains("- Vault copy ({herbal_name}): Place not recorded\n")
  show_forecast(tab, "Tape vault")
  expect not tab.has_text(css(".forecast"), "Vault copy")
}

fn damaged(tab: BrowserTab) -> List<Int> {
  List.filled_by(18, at => at + 1).filter(id => tab.texts(in_file(id, ".tag")).has("Damaged"))
}

test "marking a place lost asks first, spares files with no place, and is one change" {
  set_time_limit(60s)
  tab = open_page()
  put_in(tab, vault_copy, no_place)
  show_forecast(tab, "Main store")
  tab.click("Mark this place lost")
  tab.click("Cancel")
  tab.click("Mark this place lost")
  expect tab.has_text(css("dialog"), "The 6 intact files recorded there")
  tab.click("Mark lost")
  expect tab.texts(css(".forecast h3, .forecast p"))
    == ["If Main store were lost", "No intact file is kept there."]

  go_to(tab, "Outline")
  expect damaged(tab) == [1, 3, 4, 5, 7, 11, 12, 14, 17]
    and status(tab, vault_copy) == "Irreplaceable"
  expect [herbal, cropped_pages].all(id => status(tab, id) == "To remake")
  expect [proofread_text, browsing_images, preservation_master, page_images].all(
    id => status(tab, id) == "Can’t be remade"
  )
  tab.click("Undo")
  expect damaged(tab) == [4, 5, 14]
}

test "an intact file that already can't be remade is lost with its place" {
  set_time_limit(60s)
  tab = open_page()
  go_to(tab, "Conversions")
  tab.click("Move DjVu to PDF is available")
  show_forecast(tab, "Web server")
  expect listed(tab, :lost) == ["Reading room edition", "Catalog image"]
  expect listed(tab, :rescue) == listed(tab, :lost)
  expect listed(tab, :remade) == ["Exhibition master", "E-book", "Reading copy"]
  for (id, source) in [
    (exhibition_master, herbal_name),
    (e_book, "Proofread text"),
    (reading_copy, "Page images"),
  ] {
    expect notes(tab, id)[0].starts_with("From {source}, in Main store: ")
  }
}

test "a replaced file is lost with its heir, and is rescued once it's still needed" {
  set_time_limit(60s)
  tab = with_vault_copy_remade(place: "Tape vault")
  show_forecast(tab, "Tape vault")
  expect listed(tab, :lost) == [chart_name, tide_tables_name]
    and listed(tab, :rescue) == [chart_name, tide_tables_name]
  expect listed(tab, :remade) == ["Vault copy (remade)"]
    and listed(tab, :replaced) == ["Vault copy"]
  expect notes(tab, first_added) == ["From {herbal_name}, in Main store: Verified copy."]
  expect tab.texts(css("tr:has([aria-current=true]) td"))[..6]
    == ["Tape vault", "4", "4", "2", "1", "1"]

  five = [herbal_name, "Vault copy", "Vault copy (remade)", chart_name, tide_tables_name].map(
    it => Text(it)
  )
  go_to(tab, "Outline")
  mark(tab, herbal, "Damaged")
  show_forecast(tab, "Tape vault")
  expect listed(tab, :lost) == five
  expect listed(tab, :rescue) == ["Vault copy (remade)", chart_name, tide_tables_name]
  expect notes(tab, herbal)[0]
    == "It’s waiting to be remade, as it’s damaged, and would lose its sources."
  expect notes(tab, vault_copy) == [
    "It’s been replaced, but its heir Vault copy (remade) would be of no use, and couldn’t be remade.",
  ]

  go_to(tab, "Outline")
  mark(tab, first_added, "Damaged")
  expect status(tab, vault_copy) == "Still needed"
  show_forecast(tab, "Tape vault")
  expect listed(tab, :lost) == five
    and listed(tab, :rescue) == ["Vault copy", chart_name, tide_tables_name]
}

test "a replaced file is lost if its heir could only be remade as a poorer copy" {
  set_time_limit(60s)
  tab = with_vault_copy_remade(place: "Tape vault")
  mark(tab, herbal, "Not kept")
  select(tab, first_added)
  tab.type("Required color", "24-bit color")
  tab.type("Required margins", "The whole page")
  show_forecast(tab, "Tape vault")
  expect listed(tab, :lost) == ["Vault copy", chart_name, tide_tables_name]
  expect listed(tab, :remade) == ["Vault copy (remade)"] and listed(tab, :replaced).is_empty()
  expect notes(tab, first_added)[0].starts_with("From Cropped pages, in Main store: ")
  expect listed(tab, :rescue) == ["Vault copy (remade)", chart_name, tide_tables_name]
  expect tab.texts(css("tr:has([aria-current=true]) td"))[3..6] == ["3", "1", "0"]
  reason = "It’s been replaced, but its heir Vault copy (remade) would be of no use, and a new copy of it would fall short of this file’s requirements."
  expect notes(tab, vault_copy) == [reason]
  expect download_by(tab, "Download the forecast")
    .contains("LOST FOR GOOD\n- Vault copy ({herbal_name})\n  {reason}\n")

  go_to(tab, "Outline")
  select(tab, vault_copy)
  expect status(tab, vault_copy) == "Replaced"
  expect inspected(tab, "p.caution strong") == ["Losing Tape vault would lose this file for good."]

  // The lowered requirements do no harm while a full copy could be made.
  mark(tab, herbal, "Intact")
  select(tab, vault_copy)
  expect inspected(tab, "p.caution").is_empty()
  show_forecast(tab, "Tape vault")
  expect listed(tab, :replaced) == ["Vault copy"]
  expect listed(tab, :lost) == [chart_name, tide_tables_name]
    and listed(tab, :rescue) == [chart_name, tide_tables_name]
}

test "a route that would make a false master says so, on the page and in the download" {
  set_time_limit(60s)
  tab = open_page()
  put_in(tab, browsing_images, "Web server")
  show_forecast(tab, "Main store")
  expect notes(tab, preservation_master)[0]
    == "From Browsing images, in Web server: Upscale to TIFF."
  expect notes(tab, preservation_master)[1].starts_with("The new copy would be a false master.")
  expect download_by(tab, "Download the forecast")
    .contains(notes(tab, preservation_master).join("\n  "))
}

test "once the rescue list is backed up, each of its files is copied back from its own backup" {
  set_time_limit(60s)
  tab = open_page()
  rescued = [
    (proofread_text, "Text backup"),
    (browsing_images, "Browsing backup"),
    (page_images, "Pages backup"),
  ]
  for (id, backup) in rescued { back_up(tab, id, backup) }
  show_forecast(tab, "Main store")
  expect listed(tab, :lost).is_empty()
  downloaded = download_by(tab, "Download the forecast")
  for (id, backup) in rescued {
    expect notes(tab, id) == ["From {backup}, in Tape vault: Verified copy."]
    expect downloaded.contains(notes(tab, id)[0])
  }

  expect notes(tab, preservation_master)[0]
    == "From Browsing backup, in Tape vault: Upscale to TIFF."
  expect notes(tab, preservation_master)[1].starts_with("The new copy would be a false master.")
}

test "an empty place says so, and the first is shown once it's removed" {
  tab = open_page()
  add_place(tab, "Annex")
  show_forecast(tab, "Annex")
  expect tab.texts(css(".forecast p")) == ["No intact file is kept there."]
  expect tab.is_disabled("Mark this place lost")
  tab.click("Remove Annex")
  expect tab.texts(css(".forecast h3")) == ["If Main store were lost"]
}

test "on a phone, every screen's tab fits, and a chosen forecast comes into view" {
  tab = open_page()
  tab.resize(360, 640)
  show_forecast(tab, "Main store")
  expect not tab.overflows_horizontally(css("[role=tablist]"))
  expect 0.0 < tab.bounding_box(css(".forecast h3")).y < 600.0
}
