import test_tabs { css }
import ./test_kit/readings { inspected, jobs, status }
import ./test_kit/sample_ids { first_added, vault_copy }
import ./test_kit/steps { go_to, mark, open_page, select }

with test_tabs

test "random use never breaks the page" {
  set_time_limit(120s)
  open_page().run_random_steps(150)
}

test "README.md's example works as it's shown" {
  set_time_limit(60s)
  tab = open_page()
  mark(tab, vault_copy, "Damaged")
  expect status(tab, vault_copy) == "To remake"
  tab.click("See the plan")
  expect jobs(tab)[1] == "Vault copy: Ashcombe Herbal, 1597 > Pack without loss"
  expect tab.texts(css(".outcome"))[1]
    .starts_with("The new copy would hold all that this one does.")
  tab.click("Record as done: Vault copy")
  go_to(tab, "Outline")
  expect status(tab, vault_copy) == "Replaced"
  select(tab, first_added)
  expect inspected(tab, "h2") == ["Vault copy (remade)"] and inspected(tab, ".tag") == ["Master"]
  expect inspected(tab, ".provenance button")[0] == "Ashcombe Herbal, 1597"
}
