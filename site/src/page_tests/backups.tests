// A file is copied back from an exact backup, and a backup is remade as its file would be.
import test_tabs { css }
import ../test_kit/readings { download_by, inspected, jobs, names, route }
import ../test_kit/sample_ids {
  browsing_images, catalog_image, cropped_pages, e_book, exhibition_master, first_added,
  preservation_master, reading_room_edition, second_added,
}
import ../test_kit/steps { add_copy, back_up, go_to, mark, open_page, press_on, proofread, select }

with test_tabs

test "a damaged file is copied back from its backup, with no working file" {
  set_time_limit(60s)
  tab = open_page()
  back_up(tab, catalog_image, "Backup")
  mark(tab, catalog_image, "Damaged")
  expect route(tab, catalog_image) == "Backup > Verified copy"
  before = names(tab)

  go_to(tab, "Plan")
  expect jobs(tab).has("Catalog image: Backup > Verified copy")
  expect download_by(tab, "Download the plan").contains(
    "Catalog image (Chart of the Sound, 1788): it’s damaged.\n   From Backup: Verified copy.\n"
  )

  tab.click("Record as done: Catalog image")
  go_to(tab, "Outline")
  expect names(tab).filter(it => not before.has(it)) == ["Catalog image (remade)"]
  select(tab, second_added)
  expect inspected(tab, ".provenance") == ["JPEG made from Backup by “Verified copy”"]
}

test "an exact copy may be above, below or beside the file, past damaged ones" {
  set_time_limit(60s)
  tab = open_page()
  (a, b) = (first_added, second_added)
  add_copy(tab, browsing_images, "A", "Verified copy")
  add_copy(tab, browsing_images, "B", "Verified copy")
  add_copy(tab, b, "C", "Verified copy")
  damaged = [browsing_images, a, b]
  for id in damaged { mark(tab, id, "Damaged") }
  for id in damaged { expect route(tab, id) == "C > Verified copy" }

  press_on(tab, "Conversions", "Verified copy is available")
  for id in damaged {
    expect route(tab, id) == "Preservation master > Shrink for the web"
  }
}

test "a backup is remade from its file, or else as that file would be" {
  set_time_limit(60s)
  tab = open_page()
  back_up(tab, cropped_pages, "Backup")
  mark(tab, first_added, "Damaged")
  expect route(tab, first_added) == "Cropped pages > Verified copy"
  mark(tab, cropped_pages, "Damaged")
  expect route(tab, first_added) == "Ashcombe Herbal, 1597 > Crop and straighten"

  back_up(tab, reading_room_edition, "DjVu backup")
  expect route(tab, second_added) == "Reading room edition > Move DjVu to PDF"
}

test "a better copy still wins over a backup, and a false master's backup gives a false master" {
  set_time_limit(60s)
  tab = open_page()
  back_up(tab, exhibition_master, "Exhibition backup")
  back_up(tab, preservation_master, "Preservation backup")
  for id in [exhibition_master, preservation_master] { mark(tab, id, "Damaged") }
  go_to(tab, "Plan")
  expect jobs(tab) == [
    "Reading room edition: Reading room edition > Move DjVu to PDF",
    "Exhibition master: Ashcombe Herbal, 1597 > Verified copy",
    "Preservation master: Preservation backup > Verified copy",
    "Web images: Ashcombe Herbal, 1597 > Shrink for the web",
    "Thumbnails: The file from step 4 > Make thumbnails",
  ]
  expect tab.texts(css(".job .outcome"))[1]
    .starts_with("The new copy would be better, with 600 ppi")
  expect tab.texts(css(".job:has(.false-master) h4")) == ["Preservation master"]
}

test "a copy with hand corrections of its own is no exact copy" {
  set_time_limit(60s)
  tab = open_page()
  add_copy(tab, e_book, "Corrected e-book", "Verified copy", hand_work: proofread)
  mark(tab, e_book, "Damaged")
  expect route(tab, e_book) == "Proofread text > Build an e-book"
}
