// Naming and removing conversions, formats and places, which their three screens have in common.
import test_tabs { css }
import ../test_kit/readings { problem, saved }
import ../test_kit/steps { add_format, add_place, go_to, open_page }

with test_tabs

test "a name is trimmed, and only has to differ from the others of its sort" {
  set_time_limit(60s)
  tab = open_page()
  go_to(tab, "Places")
  tab.click("Edit Tape vault")
  expect tab.texts(css("dialog h2")) == ["Rename the place"]
  tab.type("Place’s name", "main store")
  tab.click("Save")
  expect problem(tab) == "That name is taken."
  tab.type("Place’s name", " TAPE VAULT ")
  tab.click("Save")
  add_place(tab, "TIFF")
  expect tab.texts(css("tbody .link")) == ["Main store", "TAPE VAULT", "Web server", "TIFF"]
  expect saved(tab).contains(`"TAPE VAULT"`)

  go_to(tab, "Conversions")
  tab.click("Add a conversion")
  tab.type("Conversion’s name", " verified COPY")
  tab.click("Save")
  expect problem(tab) == "That name is taken."
}

test "removing a conversion, a format or a place has its own notice, and so does each refusal" {
  set_time_limit(60s)
  (screen, name, notice) = each(
    (
      "Conversions",
      "Shrink for the web",
      "“Shrink for the web” made 3 files, so its record has to stay. You can mark it unavailable.",
    ),
    ("Conversions", "Encode as WebP", "Removed “Encode as WebP”."),
    ("Formats", "WebP", "WebP can’t be removed while a file or a conversion uses it."),
    ("Formats", "PNG", "Removed PNG."),
    ("Places", "Web server", "Web server can’t be removed while a file is recorded there."),
    ("Places", "Annex", "Removed Annex."),
  )

  tab = open_page()
  add_format(tab, "PNG")
  add_place(tab, "Annex")
  go_to(tab, screen)
  tab.click("Remove {name}")
  expect tab.texts(css(".toast")) == ["{notice} ×"]
  expect tab.is_visible("Edit {name}") == not notice.starts_with("Removed")
}
