import test_tabs { css }
import ../test_kit/readings { in_file, inspected, status }
import ../test_kit/sample_ids { exhibition_master, vault_copy }
import ../test_kit/steps { go_to, mark, open_page }

with test_tabs

test "on a phone, a file opens over the outline" {
  tab = open_page()
  tab.resize(390, 800)
  expect inspected(tab, "h2").is_empty()
  mark(tab, vault_copy, "Damaged")
  expect inspected(tab, "h2") == ["Vault copy"]
  tab.click("Back to the outline")
  expect inspected(tab, "h2").is_empty() and status(tab, vault_copy) == "To remake"
}

test "names have room, and no screen spills sideways" {
  set_time_limit(120s)
  width = each(360, 800, 1024, 1280)
  tab = open_page()
  tab.resize(width, 1400)
  expect tab.bounding_box(in_file(exhibition_master, ".about")).width > 110.0
  for screen in ["Outline", "Plan", "Conversions", "Formats", "Places"] {
    go_to(tab, screen)
    expect not tab.overflows_horizontally(css("html"))
      and not tab.overflows_horizontally(css(".screen"))
  }
}
