// Where the officer is on the page.
import ./rules/ids { Id }
import ./sample

pub table Screen | label: Str {
  outline        | "Outline"
  plan           | "Plan"
  conversions    | "Conversions"
  formats        | "Formats"
  places         | "Places"
}

pub var screen = Screen.outline
pub var selected: Id? = sample.first_shown

// On a narrow screen there's no room beside the outline, so the selected file covers it.
pub var is_sheet_open = false

// The place whose forecast was last chosen.
pub var place: Id? = none

pub fn go_to(next: Screen) { @screen = next }

pub fn show_file(id: Id) { (@screen, @selected, @is_sheet_open) = (:outline, id, true) }

// On a phone the forecast is far below the list of places, and the focus brings it into view.
pub fn show_place(id: Id) {
  (@screen, @place, @is_sheet_open) = (:places, id, false)
  Window.focus("forecast")
}

pub fn select(id: Id?) { (@selected, @is_sheet_open) = (id, false) }

pub fn close_sheet() { @is_sheet_open = false }
