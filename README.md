# Copies Made From Copies

A page for a library's preservation officer. It outlines how digital copies descend from one
another, shows what each has lost, flags masters that are poorer than they look, and plans how to
remake what's damaged or obsolete. It has no server, and keeps its data in the browser.

It's written in Stet, whose pages are experimental, and it has only been tried in Chromium.

    stet run --watch    # serves it at http://127.0.0.1:8080 (needs Node 22.15 or later)
    stet test           # runs the tests, some of them in Chromium
    stet prove          # proves the claims

## Using it

It opens on an invented collection. The **⋯** menu downloads yours, or starts one with no files.

- **Outline.** Add an original, and then each copy under its source, or drag a row onto the file
  that it was made from. Choose a file to see where each loss happened and how it could be made
  again, to mark it damaged, or to set what a new copy must have.
- **Plan.** This lists what to remake, in order, and why the rest can't be. *Record as done* puts
  the new copy in the outline. *Settle for the nearest* lowers a lost file's requirements.
- **Conversions.** Record what each keeps, reduces, discards or adds, and switch off those that the
  library can no longer run.
- **Formats.** Mark one obsolete or unreadable, and say where its files should move.

Changes can be undone until you leave the page. If the browser can't save them, a warning stays up
until it can, and the download still has them. `?` shows the help and the keys.

## The rules, and what's proved

The rules are in site/src/rules, which has no vars or views. These are proved for every collection.

- **Nothing lost comes back.** No file has more resolution, color, detail or margin than any file
  that it descends from, and it has all their losses on its record. Text and a contents list can be
  added, but only at the machine-made level. (survey.stet)
- **A master is flagged** just when it's saved as more than it holds, or has a lost quality or
  correction on its record. What a file is saved as, and the recording of lost corrections, are
  only tested. (survey.stet)
- **Replaceable means that there's a route.** It starts from an intact file of the same work, every
  step is an available conversion that reads the format before it, and the result meets the file's
  requirements. (verdict.stet, workshop.stet, needs.stet)
- **No route is missed.** If a file is called irreplaceable, no sequence of usable conversions from
  a usable source meets its requirements, however long. Otherwise, no such sequence falls less short
  of what the file appears to be than the listed one does. That no usable conversion or source is
  turned away is only tested, and so are the tie-breaks. (search.stet, verdict.stet)
- **Hand corrections are never assumed to be repeatable.** No conversion makes one. A file is only
  replaceable from, or replaced by, a file that already carries all its corrections, apart from any
  that its waiver names. Which conversions carry which corrections, and what a waiver names after
  each edit, are only tested. (harms.stet)
- **No retouching comes in unasked.** Retouching of the image is *foreign* to a file that doesn't
  itself carry it. No file is called replaceable by a route whose copy would carry some, or replaced
  by a copy that inherits some, unless the officer has accepted that for this file. Which
  conversions carry retouching, and what sets the acceptance, are only tested. (harms.stet)
- **The plan forgets nothing.** Each damaged or obsolete file that's kept and not yet replaced is in
  it once, with a route that works or among those that have none. A job only waits for an earlier
  one. Which jobs count as urgent, and the rest of what counts as replaced, are only tested.
  (plan.stet)
- **No file descends from itself.** That's checked on every edit, and on each collection that's
  opened, and it's proved that no other kind of collection can be made. (archive.stet)

All else is only tested: the exact level that each effect gives, the edits, the nearest route for a
file that can't be remade, saving and undo, and everything that the page draws or says. That the
search ends isn't proved. It works everything out again at each change, which took about a quarter
of a second for 540 files.

## Waiving hand corrections

- A waiver covers just the corrections that the file carried when it was given. Any that the file or
  its remade copy comes to carry later, by an edit or a move, are required until they're waived too.
- So a correction that a file stops carrying is required again if it comes back, except by Undo.
  Rewording its note doesn't make it a new correction.
- The inspector says whether all, some or none of a file's corrections are required.
- *Settle for the nearest* waives only the corrections that the nearest route lacks.
- An older collection may waive a whole file's corrections. That covers what the file carries when
  the collection is opened, and accepts no foreign retouching. (opening.stet)

## Foreign retouching

- The officer accepts it for one file, among its requirements, and can take that back. The page
  then says whose retouching a new copy would carry. The acceptance covers any foreign retouching,
  even some that's recorded later.
- *Settle for the nearest* accepts it if the nearest route needs that. Waiving the file's own
  corrections doesn't, and the acceptance doesn't pass to the copy that *Record as done* adds.
- Until it's accepted, each foreign retouching counts as one rung short in choosing the nearest
  route.
- Retouching that's done on a replacement itself doesn't undo the replacement.
- Extra corrections to text or a contents list are no obstacle, and nor is retouching in a source
  whose image the route discards.

## Where the brief was silent

- There are six qualities, on fixed ladders that suit pages and pictures, and not sound or film.
- A file requires all that it really holds, with its hand corrections, until the officer says
  otherwise. The page then says what a new copy would give up.
- Text that's discarded and later read again by machine is new text. It meets a requirement for
  machine-read text, but the loss stays on record, and the publisher's text never comes back.
- "Replaceable" supposes that this one file is lost, so two faithful copies each rely on the other.
  A route has at least one conversion, so a plain copy has to be listed as one.
- Damage is taken to have come after a file's copies were made, so it doesn't spread to them.
- An obsolete format can still be read, but not written. An unreadable one can be neither.
- The best route gives the best copy, up to what the file appears to be. Ties go to the one that
  keeps more of the file's hand corrections, has less foreign retouching, ends with the file's own
  conversion, is shorter, and has the richer source, in that order.
- Jobs that read an obsolete format come first, then masters, and then the rest.
- A conversion is also the record of the files that it made, so editing it changes their history.

## Stet's parts

The page uses the starter's look, tree_view, data_table, panes, undo, uploads and icons, and the
dialog, toasts, tabs, menus, tooltips, shortcuts and combobox widgets. It leaves out sortable, since
tree_view moves the files and the plan's order is worked out. The inspector's list of qualities is a
`<dl>` and not a data_table, since it describes one file and has nothing to sort.
