// What the page says of hand corrections that came after a waiver.
import test_tabs { BrowserTab, css }
import ../test_kit/readings { inspected, status }
import ../test_kit/sample_ids { catalog_image, chart, first_added, proofread_text, restored_chart }
import ../test_kit/steps {
  go_to, open, open_page, reopen_from_download, retouched, select, store, toggle_hand_work,
}

with test_tabs

const corrections = "Its hand corrections"

// The page saved this when a waiver was a flag. It's the sample, with Catalog image waived, and
// Restored chart settled for and remade.
const flag_waivers: [u8] = embed "golden/flag_waivers.json"

fn needing(file: Str) -> List<Text> {
  ["It needs the hand corrections made in {file}, which no conversion can repeat."]
}

test "work that's done again on a remade copy isn't waived with the old work" {
  tab = open_page()
  go_to(tab, "Plan")
  tab.click("Settle for the nearest: Restored chart")
  tab.click("Record as done: Restored chart")
  go_to(tab, "Outline")
  toggle_hand_work(tab, first_added, retouched)
  expect status(tab, first_added) == "Irreplaceable" and status(tab, restored_chart) == "Replaced"
  tab.click(corrections)
  expect status(tab, first_added) == "Replaceable"
}

test "a waiver doesn't cover later work, even after a reload or a download" {
  tab = open_page()
  select(tab, catalog_image)
  tab.click(corrections)
  expect status(tab, catalog_image) == "Replaceable"
  toggle_hand_work(tab, catalog_image, retouched)
  expect status(tab, catalog_image) == "Irreplaceable"
  expect inspected(tab, ".obstacles p") == needing("Catalog image")

  tab.reload()
  select(tab, catalog_image)
  expect inspected(tab, ".obstacles p") == needing("Catalog image")

  reopen_from_download(tab)
  select(tab, catalog_image)
  expect status(tab, catalog_image) == "Irreplaceable"
  expect inspected(tab, ".obstacles p") == needing("Catalog image")
}

// Returns how the box is drawn, and the words under it.
fn shown(tab: BrowserTab) -> Text {
  box = if tab.count(css(".inspector input:indeterminate")) == 1 {
    "[-]"
  } else if tab.is_checked(corrections) {
    "[x]"
  } else {
    "[ ]"
  }

  "{box} {inspected(tab, ".waiver span").join("")}"
}

test "the inspector shows whether all, some or none of the corrections are required" {
  tab = open_page()
  select(tab, catalog_image)
  expect shown(tab) == "[x] All are required."
  tab.click(corrections)
  expect shown(tab) == "[ ] None are required."

  toggle_hand_work(tab, chart, retouched)
  select(tab, catalog_image)
  mixed = "[-] Only some are required: those made in Chart of the Sound, 1788."
  expect shown(tab) == mixed
  tab.click(corrections)
  expect shown(tab) == "[x] All are required."
  tab.click("Undo")
  expect shown(tab) == mixed
  tab.click("Waive those too")
  expect shown(tab) == "[ ] None are required."
}

fn expect_old_waivers(tab: BrowserTab) {
  expect [proofread_text, restored_chart, catalog_image, first_added].map(id => status(tab, id))
    == ["Irreplaceable", "Replaced", "Replaceable", "Replaceable"]
  toggle_hand_work(tab, catalog_image, retouched)
  expect inspected(tab, ".obstacles p") == needing("Catalog image")
  expect not tab.is_checked("Accept retouching that this file doesn’t have")
  toggle_hand_work(tab, first_added, retouched)
  tab.reload()
  expect status(tab, first_added) == "Irreplaceable" and status(tab, restored_chart) == "Replaced"
}

test "a waiver in an old saved collection covers just what its file carries then" {
  tab = open_page()
  store(tab, flag_waivers.utf8_lossy())
  tab.reload()
  expect_old_waivers(tab)
}

test "a waiver in an old download covers just what its file carries then" {
  tab = open_page()
  open(tab, flag_waivers.utf8_lossy())
  tab.click("Replace")
  expect_old_waivers(tab)
}
