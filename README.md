# Copies Made From Copies

This is a web page for a library's preservation officer. A library's scans, conversions and reading
copies are each made from an earlier file, and each step may lose something. The page outlines how
the files descend from one another, shows what each has lost, and flags masters that are poorer than
they look. When a file is damaged or a format becomes obsolete, it plans how to remake the files
from the best sources that survive. It also shows what losing a storage place would cost.

It has no server, and keeps its data in the browser. It's written in Stet, whose pages are
experimental, and it has only been tried in Chromium.

## Running it

You need Stet, and Node 22.15 or later. Run this in the project's folder, and then open
http://127.0.0.1:8080.

    stet run --watch

The page opens on an invented sample collection. The **⋯** menu downloads your collection, starts
one with no files, or loads the sample again. Press `?` to see the help and the keys.

## An example: remaking a damaged file

1. In the sample's outline, choose **Vault copy**, and press **Damaged** in the panel beside it. Its
   row now reads "To remake".
2. Press **See the plan**. Job 2 is Vault copy. It says to start from Ashcombe Herbal, 1597 and run
   Pack without loss, and that "The new copy would hold all that this one does."
3. The page only keeps records, so you'd now run that conversion with your own tools. Then press
   **Record as done** on that job.
4. Go back to **Outline**. Vault copy reads "Replaced", and there's a new master called "Vault copy
   (remade)" under the Herbal.

The page has five screens.

- In the **Outline**, you add an original and then each copy under its source, or drag a row onto
  the file that it was made from. Choose a file to see where each loss happened and how it could be
  made again, to set what a new copy must have, or to edit or remove it.
- The **Plan** lists what to remake, in order, and says why the rest can't be remade. *Settle for
  the nearest* lowers the requirements of such a file.
- In **Conversions**, you record what each one keeps, reduces, discards or adds, and switch off
  those that the library can no longer run.
- In **Formats**, you mark one obsolete or unreadable, and say where its files should move.
- In **Places**, you add the places where files are kept. Choose one to see or download what losing
  it would cost and what to copy elsewhere, or to mark it lost.

## What's proved, and what's only tested

These things are proved for every collection. [The rules](#the-rules) say just how far each goes.

- No copy gets back a quality that its line has lost, and a master is flagged just when it's padded
  or its line has lost something.
- A file is called replaceable just when some sequence of available conversions meets its
  requirements. No conversion is ever counted on to repeat a hand correction.
- A file only reads "Replaced" if a later copy meets its requirements, though that copy may need
  remaking too. Every other damaged or obsolete file that's kept is in the plan.
- Only the officer's own acts waive a correction, accept retouching or change a level that was set
  as a requirement.
- Marking a place lost loses nothing for good that its forecast didn't list so.

These things are only tested.

- Everything that the page draws, counts, says or downloads is only tested, including the order of
  its rows and forecasts. So is that each button and field hands the right thing to the rules.
- Saving and Undo are only tested. That includes a full store, another tab's save and text that
  can't be read.
- A claim about an edit says what comes of it if it's accepted. That a fair one is accepted is only
  tested, on random collections, and so is what a move or a branch's removal does to the outline.
- Most of the order among equally good routes is only tested, against a slow model.
- The checks in the forms for a conversion, a format and a place are only tested.

A proof says nothing of a call that panics or never ends, and it isn't proved that the search for
routes ends. The claims about every handler, in app.stet and collection.stet, rest on Stet's
experimental model of a page. All the claims trust those of Stet's own libraries.

## The rules

A rule that begins in bold is proved, except where it says otherwise, and names its files in
site/src/rules. Count on tests alone for the others. The rules use these words.

- A *work* is an original and all that descends from it. A file's *line* is the files and
  conversions that lead from its original to it.
- A file *holds* a level of each of six qualities, such as 300 ppi of resolution. A file that's
  *padded*, as by upscaling, is *saved as* more than it holds.
- A *hand correction* is a person's work on the image, the text or the contents list. On the image
  it's called *retouching*, and that's *foreign* to a file that doesn't itself carry it.
- A file's *requirements* say what a new copy must have. A *waiver* lets it do without corrections.
- A *route* is a file to start from, and one or more conversions to run on it. So a plain copy has
  to be listed as a conversion.
- A *plain copy* is a step whose conversion says "keep" for all six qualities, and which leaves the
  format as it was. Its name doesn't matter.
- Two files are *exact copies* if they carry the same hand corrections, and only plain copies lie
  between them in the outline, upward, downward or through a shared source. The condition of the
  files between them doesn't matter.

### What a file holds

- **A conversion does just what its record says.** Keeping leaves a level as it was, reducing caps
  it, discarding ends it, and adding gives machine-made text or contents. Upscaling only raises what
  a file is saved as. Retouching is passed on unless the image is discarded, and corrected text or
  contents only if they're kept. (conversion.stet, content.stet, lineage.stet)
- **No copy holds more than its conversion "only saves as".** A source that holds more is reduced to
  that level, which is a loss like any other, and one that holds less is padded. Either way the copy
  is saved as that level, unless it has no image. (conversion.stet, harms.stet)
- **Nothing lost comes back.** No file has more resolution, color, detail or margin than any file
  that it descends from, and it has all their losses on its record. Text and a contents list can be
  added, but only at the machine-made level. So text that's discarded and read again meets a
  requirement for machine-read text, but the loss stays on record. (survey.stet)
- **A master is flagged as false** just when it's padded, or has a lost quality or correction on its
  record. So an unflagged master has every level and correction of each file that it descends from.
  A flagged one is padded, or some file in its line really lacks something that its source has.
  (survey.stet, masters.stet)
- **No file descends from itself.** That's checked on every edit, and on each collection that's
  opened, and it's proved that no collection can skip the check. (archive.stet)
- Damage is taken to have come after a file's copies were made, so it doesn't spread to them.
- A conversion is also the record of the files that it made, so editing it changes their history.

### What can be made again

- **Replaceable means that there's a route** whose result meets the file's requirements. The result
  is in the file's own format if that's current. Otherwise it's in that format's successor or, with
  no current successor, in any current format. (verdict_spec.stet, workshop.stet, needs.stet,
  harms.stet)
  - A route can start from any other intact, readable file of the work. It can start from the file
    itself if that's intact, obsolete and not yet replaced. "Replaceable" supposes that just this
    one file is lost, so two faithful copies each rely on the other.
  - It can use any available conversion that reads the format at that step and writes a current
    one, if there's the resolution that the conversion asks for. An obsolete format can be read, and
    an unreadable one can't. Reading text needs an image too, and detecting a contents list needs an
    image or text, so no route adds anything to a file that has neither. These conditions don't
    change what the files on record hold.
- **No route is missed.** If a file is called irreplaceable, no route meets its requirements,
  however long. If several do, none gives a copy that's nearer to what the file is saved as than the
  listed one does. (search.stet, verdict_spec.stet, assessment.stet)
- **A file that can't be remade is shown its *nearest route*.** That can be run, and no route to the
  right format misses the requirements by fewer levels and corrections. Each foreign retouching that
  isn't accepted counts as one level. If no route reaches that format, the reason that's given is
  true. (verdict_spec.stet, ranking.stet)
- The listed route is the best by this order, in which each line settles the ties of those above.
  Ties never change a status. The best route:
  1. misses the requirements by the least;
  2. gives the copy that's nearest to what the file is saved as;
  3. keeps the most of the file's hand corrections;
  4. has the least foreign retouching;
  5. for a master, gives a copy that isn't padded;
  6. is a single plain copy from an exact copy of the file;
  7. for a master, gives a copy that wouldn't be flagged;
  8. ends with the file's own conversion, which is the last in its line that wasn't a plain copy;
  9. is the shortest;
  10. has the richest source.
- **No exact backup is passed over.** If a file can be copied back from an exact copy in one step,
  and that meets its requirements, that's its route. Another route only wins by giving a better
  copy, or an equally good master without the backup's padding. That a nearest route prefers a
  backup too is only tested. (backups.stet, verdict_spec.stet)
- **A true master is never remade as a false one if an equally good route gives a true one,**
  however long that route is. Two routes are equally good if they tie on lines 1 to 4. Unless an
  exact backup is copied back, the same goes for a false master, and among nearest routes.
  (masters.stet, verdict_spec.stet, lossless.stet)

### Requirements, hand corrections and waivers

- A file requires all that it really holds, with its hand corrections, until the officer says
  otherwise. The page then says what a new copy would give up. A level that's left at "All that it
  holds" follows the file, so it falls if a move or an edit to its line makes the file poorer.
- **Only the officer waives a correction, accepts retouching, or changes a level that was set as a
  requirement.** That takes a file's requirement fields, *Settle for the nearest*, *Record as done*,
  replacing the whole collection, Undo or Redo. (consent.stet, edits.stet, ../app.stet,
  ../collection.stet)
- **Hand corrections are never assumed to be repeatable.** No conversion makes one. A file is only
  replaceable from, or replaced by, a file that already carries all its corrections, apart from any
  that its waiver names. (harms.stet, heir_harms.stet)
- A file can have hand work on any of its image, text and contents list at once, each with its own
  note. Each is a separate correction, which is passed on, required and waived by itself. Rewording
  its note doesn't make it a new one. Where a file has more than one kind, the page says which part
  it means, and the inspector says whether all, some or none are required.
- **Recording one kind of hand work never removes or waives another.** Every file that carried
  another correction still does, and it's waived just where it was. (holding.stet, file_draft.stet,
  harms.stet)
- **A waiver never covers later work.** After any edit, it names only corrections that its file
  carries. So any that the file or its remade copy comes to carry later are required until they're
  waived too. So is one that the file stops carrying and then gets back, except by Undo.
  (consent.stet, archive.stet, harms.stet)
- **No retouching comes in unasked.** Unless the officer has accepted foreign retouching for this
  file, no copy that would carry some makes the file replaceable. Nor does one replace it, unless
  the retouching was done on one of the file's own replacements. (harms.stet, heir_harms.stet)
- The officer accepts foreign retouching for one file, among its requirements, and can take that
  back. The page then says whose retouching a new copy would carry. The acceptance covers any, even
  some that's recorded later. Waiving the file's own corrections doesn't accept it.
- Extra corrections to text or a contents list are no obstacle, and nor is retouching in a source
  whose image the route discards.

### Replaced files

- **A file is replaced** just when it has an heir that meets the file's own requirements, even if
  less was asked of the copies in between. (heirs.stet, assessment.stet, heir_harms.stet)
  - A *replacement* is recorded as one, is of the same work, holds the levels and corrections that
    the file requires, and inherits no retouching that the file refuses. It may be retouched itself.
  - A file's *heir* is its replacement or, if that's replaced in its turn, that one's heir. A file
    that isn't kept is no heir.
  - An heir is intact and in a current format, or else it's in the plan, and the old file isn't. It
    may be among those that can't be remade, so "Replaced" on a damaged file doesn't mean that a
    good copy survives.
- **An intact file reads "Replaced" only while such an heir is intact and readable.** Otherwise it
  reads "Still needed", and stays out of the plan. (assessment.stet, heir_harms.stet)
- If a replacement is marked "Not kept", and has none of its own, the old file is back in the plan.
- A false master that's "Still needed" is counted among the false masters, as a replaced one isn't.

### The plan

- **The plan forgets nothing.** Each damaged or obsolete file that's kept and not yet replaced is in
  it once, either as a job with its listed route or among those that can't be remade. Jobs that read
  an obsolete format come first. Among those, and among the rest, masters come first. A job only
  waits for an earlier one, and then runs just the rest of its route. (plan.stet)
- The jobs and the files that can't be remade are shown 50 to a page, and the download has them all.
- **A job warns of a false master** just when the copy that *Record as done* adds would be flagged.
  (warning.stet, acts.stet)
- ***Record as done* leaves the old file replaced,** by an intact copy that holds just what the plan
  said. The copy is a master if the old file was, and takes over the levels that were set as its
  requirements. It waives no more than the old file did, and accepts no foreign retouching. Every
  earlier record is kept. (remaking.stet, acts.stet)
- The new copy goes in the place that's chosen on the plan, which starts at none each time that the
  plan is opened. Working files get none.
- ***Settle for the nearest* gives up only the levels and corrections that the route lacks,** and
  accepts retouching only if the route brings some in. The file can then be remade, or an earlier
  replacement has become good enough for it. (remaking.stet, acts.stet)

### Places and forecasts

- A file has one place, or none recorded, and a new file starts with none. Its form can also give
  its place to all its descendants that have none, whatever their condition. A place can't be
  removed while any file is recorded there, intact or not.
- **Giving a file or its descendants a place changes no file's condition, requirements or status.**
  That it changes no route or job is only tested. (edits.stet, place_harms.stet)
- **A forecast lists just what damage to its *struck* files would bring.** Those are the intact
  files in that place, and the intact ones of the same works that have no place. It has three lists.
  (forecast.stet, lifelines.stet, mishap.stet, place_harms.stet)
  - *Lost for good* has each struck file that would read "Can't be remade", and any other that would
    newly read so. It also has each struck file that would read "Replaced", unless an heir that
    meets its requirements would be intact and readable, or would be "To remake" and could be remade
    as a copy that meets them too. That copy is judged as any heir is, so its format doesn't matter.
    Any route that remakes the heir counts, and not just the one that's listed for it.
  - *Could be remade* has each struck file that would read "To remake".
  - *Already replaced* has the other struck files. So for each of those, a copy that meets its own
    requirements would survive or could be made.
  - So these rules say nothing of a file that already can't be remade and isn't struck, or of a
    replaced file that's already damaged.
- **The inspector warns of an intact file** just when losing its own place would lose it for good.
  (forecast.stet, place_harms.stet)
- **Marking a place lost loses nothing for good that its forecast didn't list so.** It damages just
  the intact files that are recorded there, as one change. When every intact file has a place, the
  forecast's statuses and routes are exactly what follows. (edits.stet, place_harms.stet)
- **If the files on a *rescue list* escape the damage, nothing is lost for good,** and every one of
  them is needed for that. (rescue.stet, place_harms.stet)
- To choose that list, every struck file starts as saved, and each is taken off in turn if nothing
  is then lost for good. Files in obsolete or unreadable formats are tried first, then those that
  aren't masters or are false ones, and then the other masters, each from the bottom of the outline.

### Removing just one file

A file can be removed with its whole branch. For a copy that has copies of its own, whatever its
condition, the question also offers *Remove just this file*. It says how many direct copies would
move up, and under which file. That's one change, and the source is then the chosen file.

- **It takes that one file, and leaves the other records as they were.** Its direct copies take its
  position under its source, in their own order, each with its descendants. A record of its
  replacing or being replaced goes. Each waiver still covers the same work. (removal.stet,
  removal_harms.stet)
- **It brings nothing back, and hides no lost quality.** Every other file keeps its format, its
  levels, what it's saved as and its hand corrections. Each quality that it had lost stays on its
  record, and a false master stays flagged. That's checked on every removal, which is refused
  otherwise. That no other removal is refused is only tested. (removal.stet, removal_harms.stet)
- **Each file then requires just what it did.** One that couldn't be made again still can't, unless
  it was a replaced file. (removal_harms.stet)
- A refusal names the first file that would be wrong, says how, and changes nothing. If the file
  itself is gone, mark it "Not kept".
  - In the sample, Web images has to stay, or Exhibition master would seem to hold 600 ppi. So does
    Restored chart, or Catalog image would seem to have no retouching, and read "Replaceable".
  - Cropped pages can go, since its copies' own conversions take away all that it did. Those losses
    are then recorded at the copies.
- A copy that moves up keeps its conversion, even if that doesn't read its new source's format. The
  inspector then says "Check this record".

### Forms

- Each conversion, format and place needs a name that no other of its sort has, whatever its case.
- **An original is saved with the levels in its form,** and editing one starts with none of them
  blank. (file_draft.stet)
- **A copy that's changed into an original starts with what it really holds:** its format, its
  levels, and the hand work that it inherits or that's ticked in its form. An image with no color,
  detail or margins, which the forms can't record, starts at the lowest level of those.
  (file_draft.stet)
- The work that such a copy inherited becomes its own, with the earlier notes joined before its own.
  That's a new correction, so it's required until it's waived. Choosing a source again in the same
  form takes that work off, unless the officer has changed it.
- **A file's form saves what was chosen, or nothing,** even if it's left open while another tab
  acts. Its source, conversion, format and place are the records that were chosen, and are still in
  the collection. It doesn't write over a change to its file that it didn't show. The same goes for
  the other forms, but for them it's only tested. (file_draft.stet)
- A form that's refused says why, and keeps what was typed. It saves once a record that has gone is
  chosen again, but if its own record has gone, it can only be canceled. A question is refused too,
  and says so, if another tab has changed the collection since it was asked.
- **No record is passed off as one that has gone,** even if it has that one's id. The browser keeps
  a random *stamp* for each record, and this holds so long as no two are drawn alike. A record
  that's renamed or otherwise changed is still the one that was chosen. So is one that Undo or Redo
  brings back, which is only tested. (edition.stet)
- *Start with no files* removes only the files. Opening a collection or loading the sample removes
  every record, even if the new one has some that look the same. The exception is when the whole of
  it is the same as the open one, as when the sample is loaded over an untouched sample. Then
  nothing changes, there's nothing to undo, and an open form still saves.

### Saving, and older collections

- Every change is saved in the browser, and can be undone until you leave the page, within
  [Undo's limits](#limits). Each question that replaces the collection gives those, and offers
  *Download it first*. Another tab's save is taken as it is.
- If the browser can't save, a warning stays up until it can, and the download still has the
  changes.
- **Opening a collection waives nothing that wasn't saved as waived.** An older one may waive a
  whole file's corrections. That covers what the file carries when the collection is opened, and
  accepts no foreign retouching. (opening.stet)
- A collection from when a file had just one kind of hand work opens with that work and its waivers.
  In one from before there were places, no file has a place.
- A download has no stamps. Nor does a save by an earlier release of the page, so that counts as a
  new collection.

## Limits

Saving and Undo:

- Undo goes back 200 changes at most. A change in another tab takes them all away, and a notice says
  so if there were any. So a replaced collection can be lost for good.
- If the browser crashes or is killed, it can lose the last minute of saves.
- A tab whose save failed isn't told that another has saved since. Opening its download then drops
  the other tab's work.
- A saved collection that can't be read is set aside in the browser's store at the next change, but
  the page doesn't say so, or offer it for download.
- A release from when a file had just one kind of hand work can't open what this one saves. A later
  one from before there were places can, but drops the places when it next saves.

What can be recorded:

- The six qualities are on fixed ladders that suit pages and pictures, and not sound or film.
- A new record's id is above all the others of its sort, and ids stop at 1,000,000,000. Once a
  collection has that one, no more of that sort can be added.
- An original's form saves the levels that it shows, whichever field was changed. In a collection
  that was edited by hand, an original's image may have no color, detail or margins. Its form shows
  the lowest level of those, so saving even a place can change its requirements or status.
- If no copy carries a file's hand work, removing just that file takes the work with it. It also
  erases, with no warning, the record that its copies lost that work.

What the page says and shows:

- A damaged file reads "Replaced", and has no job, even if its heir can't be remade and it could be.
- Removing a replacement that was itself replaced puts the first file back in the plan, unannounced.
- A file that's remade twice gives two copies one name, and the downloaded plan doesn't say which of
  them is a source.
- The plan's "Intact, but irreplaceable" leaves out a file that reads "Still needed".
- A forecast doesn't list a replaced file that's already damaged, even if its heir is struck and
  could only be remade as a copy that falls short of it. That comes of lowering the heir's
  requirements. The heir is under "Could be remade", and isn't rescued for the old file's sake.
- A file stays on a rescue list after it's backed up elsewhere, if no available conversion remakes
  it from that backup.
- A deep row's gauges slide out from under their headings. In a window that's 1,280 pixels wide,
  that starts about ten copies deep.

Size and speed:

- The page works everything out again at each change. For 540 files that took about 0.15 seconds
  with the sample's 14 conversions, and about half a second with 34. A master whose best route is
  padded is searched for again. With 55 conversions, that made a change about three times as slow
  when most files were such masters.
- With 5,000 files in three places, in works of up to 100 files, the Places screen opened in under a
  second. A change in the outline took 0.2 to 0.5 seconds. Removing just one file took about 0.3
  seconds more than removing its branch.
- With the sample's files many times over, slow/plan_times.py gave these times. They vary by up
  to half from run to run, and grow with the square of the number of files. 18,000 nearly fill the
  browser's store.

  | Files  | A change in the outline | Marking TIFF obsolete | Opening the plan | *Record as done* |
  |--------|-------------------------|-----------------------|------------------|------------------|
  | 5,040  | 0.3 s                   | 0.3 s                 | 0.2 s            | 0.4 s            |
  | 18,000 | 2.7 s                   | 2.2 s                 | 0.4 s            | 2.5 s            |

## Working on it

    stet test           # runs the tests, some of them in Chromium
    stet prove          # proves the claims
    stet build && slow/plan_times.py site/tmp/site 280 1000    # times a large plan

The code is in site/src. Its rules/ has no vars or views, and ranking.stet there is where a route is
chosen. views/ has the screens and forms, and collection.stet has the open collection. A module's
tests are beside it. Tests that cross several screens are in page_tests/, by subject, and test_kit/
has what the page's tests share.

The page uses the starter's look, tree_view, data_table and its pagination, panes, undo, uploads and
icons, and the dialog, toasts, tabs, menus, tooltips, shortcuts and combobox widgets. It leaves out
sortable, since tree_view moves the files and the plan's order is worked out. The inspector's list
of qualities is a `<dl>` and not a data_table, since it describes one file and has nothing to sort.
A forecast's lists aren't tables either, since they hold sentences and keep the outline's order. The
questions that offer *Remove just this file* and *Download it first* are `AlertDialog`s, since
`dialog.confirm` has only two answers.
