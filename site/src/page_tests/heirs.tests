// What the page says of a replaced file when its heir is damaged, unreadable or poorer.
import test_tabs { BrowserTab, css }
import ../test_kit/readings { inspected, jobs, names, status }
import ../test_kit/sample_ids { cropped_pages, first_added, herbal, second_added, vault_copy }
import ../test_kit/steps { go_to, mark, open_page, press_on, select, with_vault_copy_remade }

with test_tabs

// Returns the files in the plan whose names begin as Vault copy's does.
fn planned(tab: BrowserTab) -> List<Text> {
  go_to(tab, "Plan")
  listed = tab.texts(css(".lists h4")).filter(it => it.starts_with("Vault copy"))
  go_to(tab, "Outline")
  listed
}

fn with_vault_copy_the_last() -> BrowserTab {
  tab = with_vault_copy_remade()
  for id in [first_added, herbal, cropped_pages] { mark(tab, id, "Damaged") }
  tab
}

fn is_faded(tab: BrowserTab, id: Int) -> Bool { tab.count(css(".faded[data-file=\"{id}\"]")) == 1 }

test "a replaced file is still needed while its heir is damaged" {
  set_time_limit(60s)
  tab = with_vault_copy_the_last()
  expect status(tab, vault_copy) == "Still needed" and not is_faded(tab, vault_copy)
  select(tab, vault_copy)
  expect inspected(tab, "p.caution") == [
    "Keep this file. Its heir Vault copy (remade) is damaged.",
    "Losing Tape vault would lose this file for good. See the forecast",
  ]
  expect planned(tab) == ["Vault copy (remade)"]

  mark(tab, first_added, "Intact")
  expect status(tab, vault_copy) == "Replaced" and is_faded(tab, vault_copy)
  select(tab, vault_copy)

  // Its heir has no place, so that may be in Tape vault too.
  expect inspected(tab, "p.caution")
    == ["Losing Tape vault would lose this file for good. See the forecast"]

  for id in [first_added, vault_copy] { mark(tab, id, "Damaged") }
  expect status(tab, vault_copy) == "Replaced" and planned(tab) == ["Vault copy (remade)"]
}

test "a replaced file is still needed while its heir is unreadable, but not if that's only obsolete" {
  set_time_limit(60s)
  tab = with_vault_copy_remade()
  press_on(tab, "Formats", "TIFF is obsolete")
  expect status(tab, vault_copy) == "Replaced"
  press_on(tab, "Formats", "TIFF is unreadable")
  expect status(tab, vault_copy) == "Still needed"
  mark(tab, first_added, "Damaged")
  select(tab, vault_copy)
  expect inspected(tab, "p.caution") == [
    "Keep this file. Its heir Vault copy (remade) is damaged and in TIFF, which is unreadable.",
    "Losing Tape vault would lose this file for good. See the forecast",
  ]
}

test "a file is back in the plan when its heir holds less than it requires" {
  set_time_limit(60s)
  tab = with_vault_copy_the_last()
  press_on(tab, "Formats", "JPEG 2000 is unreadable")
  go_to(tab, "Plan")
  tab.click("Settle for the nearest: Vault copy (remade)")
  expect jobs(tab).has("Vault copy (remade): Exhibition master > Verified copy")
  expect tab.texts(css(".job:has(.false-master) h4")).has("Vault copy (remade)")
  press_on(tab, "Plan", "Record as done: Vault copy (remade)")
  expect status(tab, first_added) == "Replaced" and status(tab, vault_copy) == "Can’t be remade"

  go_to(tab, "Plan")
  expect tab.texts(css(".losses > li")).any(
    it => it.starts_with("Vault copy")
      and it.contains("It needs 600 ppi, and the nearest route gives 150 ppi.")
  )

  press_on(tab, "Plan", "Settle for the nearest: Vault copy")
  expect status(tab, vault_copy) == "Replaced" and planned(tab).is_empty()
}

test "a file that's remade twice stays replaced, and its two new copies have one name" {
  set_time_limit(60s)
  tab = open_page()
  mark(tab, herbal, "Damaged")
  press_on(tab, "Plan", "Record as done: Ashcombe Herbal, 1597")
  mark(tab, first_added, "Damaged")
  press_on(tab, "Plan", "Record as done: Ashcombe Herbal, 1597 (remade)")
  expect names(tab).count(it => it == "Ashcombe Herbal, 1597 (remade)") == 2
  expect [herbal, first_added, second_added].map(id => status(tab, id))
    == ["Replaced", "Replaced", "Replaceable"]
}
