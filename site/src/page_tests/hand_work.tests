// A file can have hand work on several of its parts, and each is a correction of its own.
import test_tabs { BrowserTab }
import ../test_kit/readings { inspected, route, status }
import ../test_kit/sample_ids { catalog_image, e_book, first_added, proofread_text, reading_copy }
import ../test_kit/steps {
  add_copy, begin_edit, mark, open, open_page, press_on, proofread, reopen_from_download, retouched,
  select, store, toggle_hand_work,
}

with test_tabs

// The page saved this when a file had at most one kind. It's the sample, with E-book waived,
// Catalog image waived and then retouched, and Reading copy's contents list corrected.
const one_kind_of_work: [u8] = embed "golden/one_kind_of_work.json"

fn record(tab: BrowserTab, id: Int, hand_work: Str, part: Str, note: Str) {
  begin_edit(tab, id)
  tab.click(hand_work)
  tab.type("What was done to the {part}", note)
  tab.click("Save")
}

fn corrections(tab: BrowserTab, id: Int) -> List<Text> {
  select(tab, id)
  inspected(tab, ".corrections dd > *")
}

test "retouching a proofread file leaves its proofreading on record" {
  tab = open_page()
  record(tab, proofread_text, retouched, "image", " Stains removed ")
  expect corrections(tab, proofread_text) == [
    "Stains removed",
    "Made in the image of Proofread text",
    "Black-letter type proofread by volunteers",
    "Made in the text of Proofread text",
  ]
}

fn expect_both_kinds(tab: BrowserTab) {
  expect status(tab, reading_copy) == "Irreplaceable"
  retouching: List<Text> = ["Stains removed", "Made in the image of Reading copy"]
  expect corrections(tab, reading_copy)
    == retouching + ["Figures checked", "Made in the text of Reading copy"]
  expect inspected(tab, ".obstacles p") == [
    "It needs the hand corrections made in the text of Reading copy, which no conversion can repeat.",
  ]
  expect corrections(tab, first_added)
    == retouching + ["Lost the hand corrections made in the text of Reading copy at Flattened"]
}

test "each kind of hand work is passed on by itself, and outlasts a reload and a download" {
  set_time_limit(60s)
  tab = open_page()
  press_on(tab, "Conversions", "Rasterize pages is available")
  record(tab, reading_copy, retouched, "image", "Stains removed")
  add_copy(tab, reading_copy, "Flattened", "Rasterize pages")
  expect status(tab, reading_copy) == "Replaceable"
  expect route(tab, reading_copy) == "Flattened > Bind as searchable PDF"

  record(tab, reading_copy, proofread, "text", "Figures checked")
  expect_both_kinds(tab)
  tab.reload()
  expect_both_kinds(tab)
  reopen_from_download(tab)
  expect_both_kinds(tab)
}

test "a copy that loses two kinds of hand work from one file lists both" {
  tab = open_page()
  toggle_hand_work(tab, reading_copy, proofread)
  toggle_hand_work(tab, reading_copy, "The contents list was corrected")
  add_copy(tab, reading_copy, "Flattened", "Rasterize pages")
  expect corrections(tab, first_added) == [
    "No corrections",
    "Lost the hand corrections made in the text of Reading copy at Flattened",
    "Lost the hand corrections made in the contents list of Reading copy at Flattened",
  ]
}

test "a second kind of hand work is required while the first stays waived" {
  tab = open_page()
  toggle_hand_work(tab, reading_copy, retouched)
  tab.click("Its hand corrections")
  expect status(tab, reading_copy) == "Replaceable"
  toggle_hand_work(tab, reading_copy, proofread)
  expect status(tab, reading_copy) == "Irreplaceable"
  expect inspected(tab, ".waiver span")
    == ["Only some are required: those made in the text of Reading copy."]
  toggle_hand_work(tab, reading_copy, proofread)
  expect status(tab, reading_copy) == "Replaceable"
}

fn expect_old_work(tab: BrowserTab) {
  expect corrections(tab, e_book)
    == ["Black-letter type proofread by volunteers", "Made in Proofread text"]
  expect inspected(tab, ".waiver span") == ["None are required."]
  expect corrections(tab, catalog_image) == [
    "Torn folds rejoined by a conservator",
    "Made in Restored chart",
    "Corrections to the image",
    "Made in Catalog image",
  ]
  expect inspected(tab, ".waiver span") == ["Only some are required: those made in Catalog image."]
  expect corrections(tab, reading_copy) == ["Headings checked", "Made in Reading copy"]
}

test "an older saved collection has its hand work and waivers, and keeps them when it's saved" {
  set_time_limit(60s)
  tab = open_page()
  store(tab, one_kind_of_work.utf8_lossy())
  tab.reload()
  expect_old_work(tab)
  mark(tab, reading_copy, "Damaged")
  tab.reload()
  expect_old_work(tab)
}

test "an older download opens with its hand work and waivers" {
  tab = open_page()
  open(tab, one_kind_of_work.utf8_lossy())
  tab.click("Replace")
  expect_old_work(tab)
}
