// A conversion that "only saves as" a level writes just that level, whatever it's given.
import test_tabs { BrowserTab }
import ../test_kit/readings { in_file, inspected, readings, route, status }
import ../test_kit/sample_ids { chart, first_added, herbal, preservation_master }
import ../test_kit/steps { add_conversion, add_copy, begin_copy, mark, open_page, press_on, select }

with test_tabs

fn with_export() -> BrowserTab {
  tab = open_page()
  add_conversion(tab, "Export as TIFF", [
    ("Writes", "TIFF"),
    ("Color", "Only saves as 24-bit color"),
  ])
  tab
}

fn color_of(tab: BrowserTab, id: Int) -> List<Text> {
  select(tab, id)
  inspected(tab, "[data-quality=color] dd > *")
}

test "“Only saves as” reduces a source that holds more, and that's a loss like any other" {
  set_time_limit(60s)
  tab = with_export()
  begin_copy(tab, chart, "Chart export", "Export as TIFF")
  tab.click("The library treats this as a master")
  tab.click("Save")
  expect color_of(tab, first_added) == ["24-bit color", "Down from 48-bit color at Chart export"]
  expect tab.texts(in_file(first_added, ".tag")) == ["False master"]
  expect status(tab, chart) == "Irreplaceable"
}

test "“Only saves as” pads a source that holds less, and lowers what a padded one is saved as" {
  set_time_limit(60s)
  tab = with_export()
  add_copy(tab, preservation_master, "Gazette export", "Export as TIFF")
  expect color_of(tab, first_added)
    == ["Grayscale", "Saved as 24-bit color, which restores nothing"]
}

test "upscaling still leaves a sharper source as it is" {
  set_time_limit(60s)
  tab = open_page()
  add_conversion(tab, "Enlarge", [("Resolution", "Upscales to 300 ppi")])
  add_copy(tab, chart, "Chart enlarged", "Enlarge")
  expect readings(tab, first_added) == "600 ppi, 48-bit, Lossless, Full, None, None"
}

test "no job counts on an “Only saves as” conversion for more than its level" {
  set_time_limit(60s)
  tab = with_export()
  press_on(tab, "Conversions", "Unpack to TIFF is available")
  mark(tab, herbal, "Damaged")
  expect status(tab, herbal) == "Can’t be remade"
  expect inspected(tab, ".obstacles p")
    == ["It needs 48-bit color, and the nearest route gives 24-bit color."]
  expect route(tab, herbal) == "Vault copy > Export as TIFF"
}
