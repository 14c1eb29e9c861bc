// Everything that can stop a form from being saved, in the words that the form shows.
pub table Problem | message: Str {
  no_file_name    | "Give the file a name."
  no_name         | "Give it a name."
  name_taken      | "That name is taken."
  no_format       | "Choose the original’s format."
  no_conversion   | "Choose the conversion that made it."
  gone            | "This has been removed since you began to edit it, or the whole collection replaced."
  source_gone     | "The file that it’s made from has been removed, or the whole collection replaced. Choose again."
  conversion_gone | "That conversion has been removed, or the whole collection replaced. Choose again."
  format_gone     | "A format that you chose has been removed, or the whole collection replaced. Choose again."
  place_gone      | "That place has been removed, or the whole collection replaced. Choose again."
  changed         | "Another tab has changed this since you began to edit it. Cancel, and edit it again."
  no_id           | "The highest id is in use, so no more of these can be added."
}
