// Where the officer is on the page.
import ./rules/conversion { Id }
import ./sample

pub table Screen | label: Str {
  outline        | "Outline"
  plan           | "Plan"
  conversions    | "Conversions"
  formats        | "Formats"
}

pub var screen = Screen.outline
pub var selected: Id? = sample.first_shown

pub fn go_to(next: Screen) { @screen = next }

pub fn show_file(id: Id) { (@screen, @selected) = (:outline, id) }

pub fn select(id: Id?) { @selected = id }
