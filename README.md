# Copies Made From Copies

A page for a library's preservation officer. It outlines how digital copies descend from one
another, shows what each has lost, flags masters that are poorer than they look, and plans how to
remake what's damaged or obsolete. It also shows what losing a storage place would cost. It has no
server, and keeps its data in the browser.

It's written in Stet, whose pages are experimental, and it has only been tried in Chromium.

    stet run --watch    # serves it at http://127.0.0.1:8080 (needs Node 22.15 or later)
    stet test           # runs the tests, some of them in Chromium
    stet prove          # proves the claims
    stet build && slow/plan_times.py site/tmp/site 280 1000    # times a large plan

## Using it

It opens on an invented collection. The **⋯** menu downloads yours, or starts one with no files.

- **Outline.** Add an original, and then each copy under its source, or drag a row onto the file
  that it was made from. Choose a file to see where each loss happened and how it could be made
  again, to mark it damaged, or to set what a new copy must have. Remove a file with its whole
  branch, or [just that file](#removing-just-one-file).
- **Plan.** This lists what to remake, in order, and why the rest can't be. *Record as done* puts
  the new copy in the outline. *Settle for the nearest* lowers a lost file's requirements. The jobs
  and the files that can't be remade are shown 50 to a page, and the download has them all.
- **Conversions.** Record what each keeps, reduces, discards or adds, and switch off those that the
  library can no longer run.
- **Formats.** Mark one obsolete or unreadable, and say where its files should move.
- **Places.** Add the places where files are kept, and give a file one in its form. Choose a place
  to see or download what losing it would cost and what to copy elsewhere, or to mark it lost.

Changes can be undone until you leave the page, within the two limits below. If the browser can't
save them, a warning stays up until it can, and the download still has them. A form or a question
that's left open while another tab changes what it's about is refused, and [says so](#open-forms).
`?` shows the help and the keys.

**Limits:**

- Undo goes back 200 changes at most. A change in another tab takes them all away, and a notice says
  so if there were any. So a replaced collection can be lost for good. Each question that replaces
  it gives both limits, and offers *Download it first*.
- If the browser crashes or is killed, it can lose the last minute of saves.
- An original's form saves the levels that it shows, whichever field was changed. In a collection
  that was edited by hand, an original's image may have no color, detail or margins. Its form shows
  the lowest level of those, so saving even a place can change its requirements or status.
- A forecast doesn't list a replaced file that's already damaged, even if its heir is struck and
  could only be remade as a copy that falls short of it. That comes of lowering the heir's
  requirements. The heir is under "Could be remade", and isn't rescued for the old file's sake.
- A damaged file reads "Replaced", and has no job, even if its heir can't be remade and it could be.
- A file stays on a rescue list after it's backed up elsewhere, if no available conversion remakes
  it from that backup.
- Removing just one file erases, with no warning, the record that its copies lost its hand work.
- Removing a replacement that was itself replaced puts the first file back in the plan, unannounced.
- A file that's remade twice gives two copies one name, and the downloaded plan doesn't say which of
  them is a source.
- A tab whose save failed isn't told that another has saved since. Opening its download then drops
  the other tab's work.
- A saved collection that can't be read is set aside in the browser's store at the next change, but
  the page doesn't say so, or offer it for download.

## The rules, and what's proved

The rules are in site/src/rules, which has no vars or views. Each is proved for every collection,
except where it says otherwise. [Some gaps](#where-the-proofs-stop) apply to them all.

- A *work* is an original and all that descends from it. A file's *line* is the files and
  conversions that lead from its original to it.
- A file *holds* a level of each of six qualities, such as 300 ppi of resolution. A file that's
  *padded*, as by upscaling, is *saved as* more than it holds.
- A *hand correction* is a person's work on the image, the text or the contents list. On the image
  it's called *retouching*.
- A file's *requirements* say what a new copy must have. A *waiver* lets it do without corrections.
- A *route* is a file to start from, and the conversions to run on it.

### What a file holds

- **A conversion does just what its record says.** Keeping leaves a level as it was, reducing caps
  it, discarding ends it, and adding gives machine-made text or contents. Upscaling only raises what
  a file is saved as. Retouching is passed on unless the image is discarded, and corrected text or
  contents only if they're kept. (conversion.stet, content.stet, lineage.stet)
- **No copy holds more than its conversion "only saves as".** A source that holds more is reduced to
  that level, which is a loss like any other, and one that holds less is padded. Either way the copy
  is saved as that level, unless it has no image. (conversion.stet, harms.stet)
- **Nothing lost comes back.** No file has more resolution, color, detail or margin than any file
  that it descends from, and it has all their losses on its record. Text and a contents list can be
  added, but only at the machine-made level. (survey.stet)
- **A master is flagged as false** just when it's padded, or has a lost quality or correction on its
  record. So an unflagged master has every level and correction of each file that it descends from.
  A flagged one is padded, or some file in its line really lacks something that its source has.
  (survey.stet, masters.stet)
- **No file descends from itself.** That's checked on every edit, and on each collection that's
  opened, and it's proved that no collection can skip the check. (archive.stet)

### What can be made again

- **Replaceable means that there's a route.** It starts from an intact file of the same work, every
  step is an available conversion that reads the format before it, and the result meets the file's
  requirements. The result is in the file's own format if that's current. Otherwise it's in that
  format's successor or, with no current successor, in any current format. (verdict.stet,
  workshop.stet, needs.stet, harms.stet)
- **No route is missed.** If a file is called irreplaceable, no route meets its requirements,
  however long. If several do, none gives a copy that's nearer to what the file is saved as than the
  listed one does. How ties are broken is only tested, apart from the rules on backups and masters
  below, and never changes a status. (search.stet, verdict.stet, assessment.stet)
  - A route can start from any other intact, readable file of the work. It can start from the file
    itself if that's intact, obsolete and not yet replaced. (needs.stet)
  - It can use any available conversion that reads the format at that step and writes a current
    one, if the format is readable and there's the resolution that the conversion asks for. Reading
    text needs an image too, and detecting a contents list needs an image or text, so no route adds
    anything to a file that has neither. These conditions don't change what the files on record
    hold. (workshop.stet, harms.stet)
  - A file that can't be remade is shown its *nearest route*. That can be run, and no route to the
    right format misses the requirements by fewer levels and corrections. If none reaches that
    format, the reason that's given is true.
- **No exact backup is passed over.** If a file can be copied back from an
  [exact copy](#where-the-brief-was-silent) in one step, and that meets its requirements, that's its
  route. Another route only wins by giving a better copy, or an equally good master without the
  backup's padding. That a nearest route prefers a backup too is only tested. (backups.stet,
  verdict.stet)
- **A true master is never remade as a false one if an equally good route gives a true one,**
  however long that route is. Two routes that meet its requirements are equally good if their copies
  are as near to what the file is saved as, with as many of its hand corrections and as much foreign
  retouching. Unless an exact backup is copied back, the same goes for a false master, and among
  nearest routes that fall equally short. (masters.stet, verdict.stet, lossless.stet)
- **Hand corrections are never assumed to be repeatable.** No conversion makes one. A file is only
  replaceable from, or replaced by, a file that already carries all its corrections, apart from any
  that its waiver names. (harms.stet)
- **No retouching comes in unasked.** Retouching is *foreign* to a file that doesn't itself carry
  it. Unless the officer has accepted that for this file, no copy that would carry some makes the
  file replaceable. Nor does one replace it, unless the retouching was done on one of the file's own
  replacements. (harms.stet)

### Replaced files

- **A file is replaced** just when it has an heir that meets the file's own requirements, even if
  less was asked of the copies in between. (needs.stet, assessment.stet, harms.stet)
  - A *replacement* is recorded as one, is of the same work, holds the levels and corrections that
    the file requires, and inherits no retouching that the file refuses.
  - A file's *heir* is its replacement or, if that's replaced in its turn, that one's heir. A file
    that isn't kept is no heir.
  - An heir is intact and in a current format, or else it's in the plan. It may be among those that
    can't be remade, so "Replaced" on a damaged file doesn't mean that a good copy survives.
- **An intact file reads "Replaced" only while such an heir is intact and readable.** Otherwise it
  reads "Still needed", and stays out of the plan. (assessment.stet, harms.stet)

### The plan

- **The plan forgets nothing.** Each damaged or obsolete file that's kept and not yet replaced is in
  it once, either as a job with its listed route or among those that can't be remade. Jobs that read
  an obsolete format come first. Among those, and among the rest, masters come first. A job only
  waits for an earlier one, and then runs just the rest of its route. (plan.stet)
- **A job warns of a false master** just when the copy that *Record as done* adds would be flagged.
  That a master gets an unpadded route wherever one is as good is only tested. (warning.stet,
  acts.stet, padding.stet)
- ***Record as done* leaves the old file replaced,** by an intact copy that holds just what the plan
  said. The copy is a master if the old file was, and takes over the levels that were set as its
  requirements. It waives no more than the old file did, and accepts no foreign retouching. Every
  earlier record is kept. (remaking.stet, acts.stet)
- ***Settle for the nearest* gives up only what that route lacks,** and accepts retouching only if
  the route brings some in. The file can then be remade, or an earlier replacement has become good
  enough for it. (remaking.stet, acts.stet)

### Editing

- **Only the officer waives a correction, accepts retouching, or changes a level that was set as a
  requirement.** That takes a file's requirement fields, *Settle for the nearest*, *Record as done*,
  replacing the whole collection, Undo or Redo. (consent.stet, edits.stet, opening.stet,
  ../app.stet, ../collection.stet)
  - A requirement that's left at "All that it holds" follows the file. So it falls if the file is
    moved under a poorer source, or if an edit to its line makes it poorer.
  - After any edit, a waiver names only corrections that its file carries, so it can't cover later
    work. Opening a collection waives nothing that wasn't saved as waived.
- **Recording one kind of hand work never removes or waives another.** Every file that carried
  another correction still does, and it's waived just where it was. That older collections keep
  their hand work is only tested. (holding.stet, file_draft.stet, harms.stet)
- **A file's form saves what was chosen, or nothing.** Its source, conversion, format and place are
  the records that were chosen, and are still in the collection. No edit or new collection passes
  another record off as one that has gone, so long as no two stamps are drawn alike. That the other
  forms refuse such a record is only tested, and so is which acts count as a new collection.
  (file_draft.stet, edition.stet)
- **An original is saved with the levels in its form,** and editing one starts with none of them
  blank. (file_draft.stet)
- **A copy that's changed into an original starts with what it really holds:** its format, its
  levels, and the hand work that it inherits or that's ticked in its form. An image with no color,
  detail or margins, which the forms can't record, starts at the lowest level of those. The notes,
  and changing it back, are only tested. (file_draft.stet)
- ***Remove just this file* takes that one file, and leaves the other records as they were,** in the
  outline's order. Its direct copies get its source, and a record of replacing it goes. Each waiver
  still covers the same work. (removal.stet, removal_harms.stet)
- **Such a removal brings nothing back, and hides no lost quality.** Every other file keeps its
  format, its levels, what it's saved as and its hand corrections. Each quality that it had lost
  stays on its record, and a false master stays flagged. That's checked on every removal, which is
  refused otherwise. That no other removal is refused is only tested. (removal.stet,
  removal_harms.stet)
  - It's proved that each file then requires just what it did. One that couldn't be made again still
    can't, unless it was a replaced file.
  - Lost hand work isn't covered. If a copy had lost work that was done on the removed file, it no
    longer says so.

### Losing a place

These use *struck* and *lost for good* as [Places](#places) defines them. So they say nothing of a
file that already can't be remade and isn't struck, or of a replaced file that's already damaged.

- **A forecast lists just what damage to its struck files would bring.** The inspector warns of an
  intact file just when losing its own place would lose it for good. (forecast.stet, lifelines.stet,
  mishap.stet, place_harms.stet)
- **A file is "Already replaced" only if a copy that meets its own requirements would survive or
  could be made,** in whatever format. (place_harms.stet)
- **Marking a place lost loses nothing for good that its forecast didn't list so.** It damages just
  the intact files that are recorded there. When every intact file has a place, the forecast's
  statuses and routes are exactly what follows. (edits.stet, place_harms.stet)
- **If the files on a rescue list escape the damage, nothing is lost for good,** and every one of
  them is needed for that. It isn't proved that recording a backup elsewhere takes a file off the
  list. It can stay there if no available conversion remakes it from that backup. Which list is
  chosen, where several would do, is only tested. (rescue.stet, place_harms.stet)
- **Giving a file or its descendants a place changes no file's condition, requirements or status.**
  That it changes no route or job is only tested. So are which descendants get the place, where
  *Record as done* puts a copy, and adding, renaming and removing places. (edits.stet,
  place_harms.stet)

### Where the proofs stop

- A claim about an edit says what comes of it if it's accepted. That a fair one is accepted is only
  tested, on random collections, and so is what a move or a branch's removal does to the outline.
- That each button and field hands the right thing to these rules is only tested. So is everything
  that the page draws, counts, says or downloads, including the order of its rows and forecasts.
- Saving and undo are only tested. That includes a full store, another tab's save and text that
  can't be read. Another tab's save is taken as it is.
- It's proved that a file's form doesn't write over a change to that file which it didn't show. For
  the other forms and the questions that's only tested.
- The claims about every handler, in app.stet and collection.stet, rest on Stet's experimental model
  of a page. All the claims trust those of Stet's own libraries.
- A claim says nothing of a call that panics or never ends, and that the search ends isn't proved.
  It works everything out again at each change. For 540 files that took about 0.15 seconds with the
  sample's 14 conversions, and about half a second with 34. A master whose best route is padded is
  searched for again. With 55 conversions, that made a change about three times as slow when most
  files were such masters.
- With 5,000 files in three places, in works of up to 100 files, the Places screen opened in under a
  second. A change in the outline took 0.2 to 0.5 seconds. Removing just one file took about 0.3
  seconds more than removing its branch.
- With the sample's files many times over, slow/plan_times.py gave these times. They vary by up
  to half from run to run, and grow with the square of the number of files. 18,000 nearly fill the
  browser's store.

  | Files  | A change in the outline | Marking TIFF obsolete | Opening the plan | *Record as done* |
  |--------|-------------------------|-----------------------|------------------|------------------|
  | 5,040  | 0.3 s                   | 0.3 s                 | 0.2 s            | 0.4 s            |
  | 18,000 | 2.7 s                   | 2.2 s                 | 0.4 s            | 2.5 s            |

## Open forms

- If a file, conversion, format or place that's chosen in a form has since been removed, Save is
  refused, whatever has been added meanwhile. The form says why, keeps what was typed, and saves
  once that's chosen again. A form whose own record has gone can only be canceled.
- Opening a collection or loading the sample removes every record, even if the new one has some
  that look the same. *Start with no files* removes only the files.
- A record that's renamed or otherwise changed is still the one that was chosen, and so is one that
  Undo or Redo brings back.
- To tell a record from a later one with its id, the browser keeps a random *stamp* for each. A
  download has none. Nor does a save by an earlier release of the page, so that counts as a new
  collection.

## Places

- A file has one place, or none recorded. Places change no status, route or job. A place's name is
  checked as a format's is, and it can't be removed while any file is recorded there, intact or not.
- A file's form can also give its place to all its descendants that have none, whatever their
  condition. A new file starts with none, and so does each file of an older collection.
- *Record as done* puts the new copy in the place that's chosen on the plan, which starts at none
  each time that the plan is opened. Working files get none.
- A place's *struck* files are the intact ones there, and the intact ones of the same works that
  have no place. Its forecast supposes that they're all damaged, and has three lists:
  - *Lost for good:* each struck file that would read "Can't be remade", and any other that would
    newly read so. Also each struck file that would read "Replaced", unless an heir that meets its
    requirements would be intact and readable, or would be "To remake" and could be remade as a
    copy that meets them too. That copy is judged as any heir is, so its format doesn't matter. Any
    route that remakes the heir counts, and not just the one that's listed for it.
  - *Could be remade:* each struck file that would read "To remake".
  - *Already replaced:* the other struck files.
- The *rescue list* starts with every struck file saved, and each is taken off in turn if nothing is
  then lost for good. Files in obsolete or unreadable formats are tried first, then those that
  aren't masters or are false ones, and then the other masters, each from the bottom of the outline.
- *Mark this place lost* damages just the intact files that are recorded there, as one change.
- *Start with no files* keeps the places.
- An earlier release of the page opens what this one saves, but drops the places when it next saves.

## Removing just one file

- The question for a copy that has copies of its own also offers *Remove just this file*, whatever
  that file's condition. It says how many direct copies would move up, and under which file.
- They take its position under its source, in their own order, each with its descendants. Nothing
  else in any record changes, except that a record of the file's replacing or being replaced goes.
  It's one change, and the source is then the chosen file.
- What a file holds is worked out from its line, and a removal takes a step out of that line. So
  it's refused if that would give any other file a different format, level, saved-as level or hand
  correction, take a lost quality off its record, or unflag a false master. The page names the first
  such file, says what would be wrong, and changes nothing.
  - In the sample, Web images has to stay, or Exhibition master would seem to hold 600 ppi. So does
    Restored chart, or Catalog image would seem to have no retouching, and read "Replaceable".
  - Cropped pages can go, since its copies' own conversions take away all that it did. Those losses
    are then recorded at the copies.
  - Hand work that no copy carries goes with its file.
- A refused removal stands, and the row stays. If the file itself is gone, mark it "Not kept".
- A copy that moves up keeps its conversion, even if that doesn't read its new source's format. The
  inspector then says "Check this record".

## Hand work

- A file can have hand work on any of its image, text and contents list at once, each with its own
  note. Each is a separate correction, which is passed on, required and waived by itself.
- Where a file has more than one kind, the page says which part it means.
- When a copy is changed into an original, the work that it inherited becomes its own, with the
  earlier notes joined before its own. That's a new correction, so it's required until it's waived.
  Choosing a source again in the same form takes that work off, unless the officer has changed it.
- A collection from when a file had just one kind opens with its hand work and waivers as they were.
  An earlier release of the page can't open what this one saves.

## Waiving hand corrections

- A waiver covers just the corrections that the file carried when it was given. Any that the file or
  its remade copy comes to carry later, by an edit or a move, are required until they're waived too.
- So a correction that a file stops carrying is required again if it comes back, except by Undo.
  Rewording its note doesn't make it a new correction.
- The inspector says whether all, some or none of a file's corrections are required.
- *Settle for the nearest* waives only the corrections that the nearest route lacks.
- An older collection may waive a whole file's corrections. That covers what the file carries when
  the collection is opened, and accepts no foreign retouching. (opening.stet)

## Foreign retouching

- The officer accepts it for one file, among its requirements, and can take that back. The page
  then says whose retouching a new copy would carry. The acceptance covers any foreign retouching,
  even some that's recorded later.
- *Settle for the nearest* accepts it if the nearest route needs that. Waiving the file's own
  corrections doesn't, and the acceptance doesn't pass to the copy that *Record as done* adds.
- Until it's accepted, each foreign retouching counts as one rung short in choosing the nearest
  route.
- Retouching that's done on a replacement itself doesn't undo the replacement.
- Extra corrections to text or a contents list are no obstacle, and nor is retouching in a source
  whose image the route discards.

## Where the brief was silent

- There are six qualities, on fixed ladders that suit pages and pictures, and not sound or film.
- A file requires all that it really holds, with its hand corrections, until the officer says
  otherwise. The page then says what a new copy would give up.
- Text that's discarded and later read again by machine is new text. It meets a requirement for
  machine-read text, but the loss stays on record, and the publisher's text never comes back.
- "Replaceable" supposes that this one file is lost, so two faithful copies each rely on the other.
  A route has at least one conversion, so a plain copy has to be listed as one.
- Damage is taken to have come after a file's copies were made, so it doesn't spread to them.
- A replacement that's damaged or obsolete gets its own place in the plan, and the old file doesn't.
  If the replacement is marked "Not kept", and has none of its own, the old file is back in the plan.
- A false master that's "Still needed" is counted among the false masters, as a replaced one isn't.
- An obsolete format can still be read, but not written. An unreadable one can be neither.
- The best route gives the best copy, up to what the file appears to be. Ties go to the one that
  keeps more of the file's hand corrections, has less foreign retouching, isn't saved as more than
  it holds (for a master), is a single plain copy from an exact copy of the file, gives a copy that
  wouldn't be flagged (for a master), ends with the file's own conversion, is shorter, and has the
  richer source, in that order.
  - A *plain copy* is a step whose conversion says "keep" for all six qualities, and which leaves
    the format as it was. Its name doesn't matter.
  - Two files are *exact copies* if they carry the same hand corrections, and only plain copies lie
    between them in the outline, upward, downward or through a shared source. The condition of the
    files between them doesn't matter.
  - A file's *own conversion* is the last step in its line that wasn't a plain copy, if there's any.
- Jobs that read an obsolete format come first, then masters, and then the rest.
- A new record's id is above all the others of its kind, and ids stop at 1,000,000,000. Once a
  collection has that one, no more of that kind can be added.
- A conversion is also the record of the files that it made, so editing it changes their history.

## Stet's parts

The page uses the starter's look, tree_view, data_table and its pagination, panes, undo, uploads and
icons, and the dialog, toasts, tabs, menus, tooltips, shortcuts and combobox widgets. It leaves out
sortable, since tree_view moves the files and the plan's order is worked out. The inspector's list
of qualities is a `<dl>` and not a data_table, since it describes one file and has nothing to sort.
A forecast's lists aren't tables either, since they hold sentences and keep the outline's order. The
questions that offer *Remove just this file* and *Download it first* are `AlertDialog`s, since
`dialog.confirm` has only two answers.
