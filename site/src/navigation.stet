// Where the officer is on the page.
import ./rules/conversion { Id }
import ./sample

pub var selected: Id? = sample.first_shown

pub fn show_file(id: Id) { @selected = id }
