import test_tabs { BrowserTab, css }
import ../steps { in_file, names, open_page, readings, status }

with test_tabs

// Counts the pips of a row that are held, added, lost here, lost earlier and only seem held.
fn pips(tab: BrowserTab, id: Int) -> List<Int> {
  ["held", "added", "lost_here", "lost_earlier", "padded"].map(
    kind => tab.count(in_file(id, "[data-pip={kind}]"))
  )
}

test "each row shows what its file really holds, and where the rest went" {
  tab = open_page()
  expect readings(tab, 1) == "600 ppi, 48-bit, Lossless, Full, None, None"
  expect pips(tab, 1) == [15, 0, 0, 0, 0]
  expect readings(tab, 5) == "72 ppi, 24-bit, Coarse, Cropped, None, None"
  expect pips(tab, 5) == [6, 0, 3, 6, 0]
  expect readings(tab, 6) == "150 ppi, 24-bit, Lossy, Page, None, None"
  expect pips(tab, 6) == [9, 0, 0, 1, 5]
  expect readings(tab, 18) == "300 ppi, 24-bit, Lossy, Page, Machine, None"
  expect pips(tab, 18) == [10, 1, 2, 4, 0]
}

test "the two upscaled masters are flagged, and the true ones aren't" {
  tab = open_page()
  expect tab.texts(css(".file:has(.caution) .name")) == ["Exhibition master", "Preservation master"]
  expect tab.texts(in_file(2, ".tag")) == ["Master"]
}

test "each row says whether its file could be made again" {
  tab = open_page()
  with_status = List.filled_by(18, at => (at + 1, status(tab, at + 1)))
  expect with_status.filter(it => it.1 != "Replaceable") == [
    (4, "To remake"), (5, "To remake"), (7, "Irreplaceable"), (9, "Not kept"), (10, "To remake"),
    (13, "Irreplaceable"), (14, "Can’t be remade"), (15, "Irreplaceable"), (16, "Irreplaceable"),
    (17, "Irreplaceable"),
  ]
}

test "copies are nested under their sources" {
  tab = open_page()
  expect names(tab).size == 18
  expect tab.texts(css("[aria-level=\"4\"] .name")) == ["Thumbnails", "Exhibition master", "E-book"]
}
