// What the page says when a new copy would carry retouching that the file itself doesn't.
import test_tabs { BrowserTab, css }
import ../test_kit/readings { download_by, inspected, jobs, route, status }
import ../test_kit/sample_ids {
  chart, cropped_pages, first_added, herbal, second_added, vault_copy,
}
import ../test_kit/steps {
  add_copy, go_to, mark, open_page, press_on, retouched, select, toggle_hand_work,
}

with test_tabs

const accept = "Accept retouching that this file doesn’t have"

fn with_cleaned_chart() -> BrowserTab {
  tab = open_page()
  add_copy(tab, chart, "Cleaned chart", "Verified copy", hand_work: retouched)
  tab
}

test "an untouched scan isn't replaceable from a retouched copy" {
  tab = with_cleaned_chart()
  expect status(tab, chart) == "Irreplaceable" and status(tab, first_added) == "Irreplaceable"
  expect route(tab, chart) == "Cleaned chart > Verified copy"
  expect inspected(tab, ".reasons p")
    == ["The nearest route would bring in the retouching done in Cleaned chart."]
}

test "settling accepts the retouching, and the plan then says whose it is" {
  tab = with_cleaned_chart()
  mark(tab, chart, "Damaged")
  go_to(tab, "Plan")
  expect tab.texts(css(".losses h4")) == ["Chart of the Sound, 1788", "Restored chart"]
  expect download_by(tab, "Download the plan").contains(
    "1788: it’s damaged.\n  The nearest route would bring in the retouching done in Cleaned chart.\n"
  )

  tab.click("Settle for the nearest: Chart of the Sound, 1788")
  expect jobs(tab)[1] == "Chart of the Sound, 1788: Cleaned chart > Verified copy"
  warning = "The new copy would carry the retouching done in Cleaned chart."
  expect tab.texts(css(".outcome"))[1] == "{warning} Masters come before other copies."
  expect download_by(tab, "Download the plan")
    .contains("From Cleaned chart: Verified copy.\n   {warning}\n")

  tab.click("Record as done: Chart of the Sound, 1788")
  go_to(tab, "Outline")
  expect status(tab, chart) == "Replaced"
  select(tab, second_added)
  expect inspected(tab, "h2") == ["Chart of the Sound, 1788 (remade)"]
    and not tab.is_checked(accept)
  select(tab, chart)
  tab.click(accept)
  expect status(tab, chart) == "Can’t be remade"
}

test "retouching can be accepted for one file, and that can be taken back" {
  tab = with_cleaned_chart()
  select(tab, chart)
  tab.click(accept)
  tab.reload()
  select(tab, first_added)
  expect not tab.is_checked(accept)
  select(tab, chart)
  expect tab.is_checked(accept) and status(tab, chart) == "Replaceable"
  expect inspected(tab, ".reasons p")
    == ["The new copy would carry the retouching done in Cleaned chart."]
  tab.click(accept)
  expect status(tab, chart) == "Irreplaceable"
}

test "waiving a file's own corrections doesn't accept another's retouching" {
  tab = with_cleaned_chart()
  add_copy(tab, first_added, "Tinted chart", "Verified copy", hand_work: retouched)
  mark(tab, first_added, "Not kept")
  toggle_hand_work(tab, chart, "The text was corrected")
  tab.click("Its hand corrections")
  expect status(tab, chart) == "Irreplaceable"
  expect inspected(tab, ".reasons p")
    == ["The nearest route would bring in the retouching done in Cleaned chart and Tinted chart."]
}

test "a replacement stops counting once it's known to inherit retouching" {
  tab = open_page()
  mark(tab, herbal, "Damaged")
  press_on(tab, "Plan", "Record as done: Ashcombe Herbal, 1597")
  expect status(tab, herbal) == "Replaced"
  toggle_hand_work(tab, vault_copy, retouched)
  expect status(tab, herbal) == "Can’t be remade"
  go_to(tab, "Plan")
  expect tab.texts(css(".losses h4")) == ["Ashcombe Herbal, 1597", "Restored chart"]
  expect jobs(tab).has("Web images: Cropped pages > Shrink for the web")
}

test "the plan takes a longer route from an untouched source" {
  tab = open_page()
  add_copy(tab, herbal, "Cleaned pages", "Verified copy", hand_work: retouched)
  mark(tab, herbal, "Not kept")
  mark(tab, cropped_pages, "Damaged")
  expect route(tab, cropped_pages) == "Vault copy > Unpack to TIFF > Crop and straighten"
  expect status(tab, cropped_pages) == "To remake" and status(tab, vault_copy) == "Irreplaceable"
  tab.click(accept)
  expect tab.is_checked(accept)
  expect route(tab, cropped_pages) == "Vault copy > Unpack to TIFF > Crop and straighten"
}

test "extra corrections to the text are no obstacle" {
  tab = open_page()
  add_copy(tab, cropped_pages, "Raw text", "Recognize text")
  for id in [herbal, vault_copy, cropped_pages] { mark(tab, id, "Not kept") }
  expect status(tab, first_added) == "Replaceable"
  expect route(tab, first_added) == "Proofread text > Verified copy"
}

test "retouching in the source is no obstacle if the route discards the image" {
  tab = with_cleaned_chart()
  add_copy(tab, chart, "Place names", "Recognize text")
  mark(tab, chart, "Not kept")
  expect status(tab, second_added) == "Replaceable"
  expect route(tab, second_added) == "Cleaned chart > Recognize text"
  expect inspected(tab, ".reasons p") == ["The new copy would hold all that this one does."]
}
