import test_tabs { css }
import ../test_kit/readings { download_by, inspected, jobs, names, status }
import ../test_kit/sample_ids { first_added, herbal, reading_room_edition, web_images }
import ../test_kit/steps { go_to, mark, open_page, press_on, select }

with test_tabs

test "the sample's plan, and the counts that lead to it" {
  tab = open_page()
  expect tab.texts(css(".summary > span"))
    == ["18 files", "2 false masters", "3 to remake", "1 that can’t be remade"]
  expect tab.texts(css(".count")) == ["4"]
  tab.click("See the plan")
  expect jobs(tab) == [
    "Reading room edition: Reading room edition > Move DjVu to PDF",
    "Web images: Ashcombe Herbal, 1597 > Shrink for the web",
    "Thumbnails: The file from step 2 > Make thumbnails",
  ]
  expect tab.texts(css(".losses h4")) == ["Restored chart"]
  expect tab.texts(css(".unique button")) == [
    "Proofread text",
    "Chart of the Sound, 1788",
    "Catalog image",
    "Tide Tables, 2004",
    "Page images",
  ]
}

test "a damaged master joins the plan early, and is no longer anyone's source" {
  tab = open_page()
  mark(tab, herbal, "Damaged")
  go_to(tab, "Plan")
  expect jobs(tab)[1..] == [
    "Ashcombe Herbal, 1597: Vault copy > Unpack to TIFF",
    "Web images: Vault copy > Shrink for the web",
    "Thumbnails: The file from step 3 > Make thumbnails",
  ]
  tab.click(css(".job h4 button", text: "Thumbnails"))
  expect tab.texts(css(".inspector h2")) == ["Thumbnails"]
}

test "the downloaded plan says what the page does" {
  tab = open_page()
  go_to(tab, "Plan")
  expect download_by(tab, "Download the plan") == """
    TO REMAKE, IN THIS ORDER
    1. Reading room edition (Harbour Gazette, 1851): DjVu is obsolete.
       From Reading room edition: Move DjVu to PDF.
       The new copy would hold all that this one does.
    2. Web images (Ashcombe Herbal, 1597): it’s damaged.
       From Ashcombe Herbal, 1597: Shrink for the web.
       The new copy would hold all that this one does.
    3. Thumbnails (Ashcombe Herbal, 1597): it’s damaged.
       From the file from step 2: Make thumbnails.
       The new copy would hold all that this one does.

    CAN’T BE REMADE
    - Restored chart (Chart of the Sound, 1788): it’s damaged.
      It needs the hand corrections made in Restored chart, which no conversion can repeat.

    """
}

test "a job that's done joins the outline, and frees the job that waited for it" {
  tab = open_page()
  go_to(tab, "Plan")
  expect tab.count("Record as done: Thumbnails") == 0
  tab.click("Record as done: Web images")
  expect jobs(tab)[1..] == ["Thumbnails: Web images (remade) > Make thumbnails"]
  tab.click("Record as done: Thumbnails")
  tab.click("Record as done: Reading room edition")
  expect jobs(tab).is_empty() and tab.has_text(css(".nothing"), "nothing to remake")

  go_to(tab, "Outline")
  expect names(tab)[8..10] == ["Web images (remade)", "Thumbnails (remade)"]
  expect status(tab, web_images) == "Replaced" and status(tab, first_added) == "Replaceable"
  select(tab, web_images)
  expect inspected(tab, ".provenance button") == ["Cropped pages", "Web images (remade)"]
}

test "a double click records one job" {
  tab = open_page()
  go_to(tab, "Plan")
  tab.double_click("Record as done: Reading room edition")
  expect jobs(tab).size == 2 and jobs(tab)[0].starts_with("Web images")
}

test "settling for less says what's given up, and the new copy has no hand corrections" {
  tab = open_page()
  go_to(tab, "Plan")
  tab.click("Settle for the nearest: Restored chart")
  expect tab.count(css(".losses")) == 0
  expect tab.texts(css(".outcome"))
    .has("Its requirements let it give up the hand corrections made in Restored chart.")
  tab.click("Record as done: Restored chart")
  go_to(tab, "Outline")
  select(tab, first_added)
  expect inspected(tab, ".corrections dd") == ["No corrections"]
}

test "a job that comes early says why" {
  tab = open_page()
  mark(tab, herbal, "Damaged")
  go_to(tab, "Plan")
  expect tab.texts(css(".outcome strong"))
    == ["Do this while its source can still be read.", "Masters come before other copies."]
}

test "a file is back in the plan once its replacement isn't kept" {
  tab = open_page()
  press_on(tab, "Plan", "Record as done: Reading room edition")
  expect status(tab, reading_room_edition) == "Replaced"
  mark(tab, first_added, "Not kept")
  expect status(tab, reading_room_edition) == "To remake"
  go_to(tab, "Plan")
  expect jobs(tab)[0] == "Reading room edition: Reading room edition > Move DjVu to PDF"
}
