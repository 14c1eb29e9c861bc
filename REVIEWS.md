# Reviews

## 2027-01-09, at 86c421c

Two bugs. Neither is in the proved rules, or in *Remove just this file*.

**What I tried,** on the released page in Chromium:

- 100 drawn collections of 12 files, with no replacements or waivers, against a model of my own.
  Every status, false master and "Lost for good" list agreed, as did 47 removals and 53 refusals.
- Removing a replacement, a file with hand work, and a file at a phone's width. Pressing *Record as
  done* twice. Moving files by the keys. Long, Arabic, Japanese and HTML-like names.
- Opening a file that's cut short, empty, doubled or starts with a byte order mark, and one file
  twice. Two tabs, with open forms and with a full store. Killing the browser once, which lost
  nothing.
- 1,000 more files in one work, a line of 300 copies, and 100 replacements in a row. No change took
  over 0.6 seconds.

### Bugs

Each starts from the sample.

**1. An open form saves a copy under a file that the officer never chose.**

1. In one tab, add Staging as a Verified copy of the Chart. Choose *Add a copy* on Staging, name it
   Chart backup, choose Verified copy, and leave the form open.
2. In a second tab, remove Staging. Then add Tide staging as a Verified copy of the Tide Tables.
3. Press *Save* in the first tab.

It should be refused. README.md says that a form "that's left open while another tab changes what
it's about is refused, and says so", and it is refused if Tide staging isn't added.

Instead "Made from" changes by itself, and Chart backup is saved with no message as a PDF "made from
Tide staging". Mark Tide staging "Not kept", and the Tide Tables reads "Replaceable", from Chart
backup. It has no backup, and should read "Irreplaceable".

The form's conversion does the same. Choose Encode as WebP for a copy of the Chart, and in the second
tab remove that conversion and add one called Mirror. The copy is saved as a TIFF made by Mirror.

**2. A replaced collection can be lost for good, though the page has promised that Undo brings it
back.**

1. Add a file of your own, and choose *Start with no files*. The question says "Undo brings that
   back until you leave the page". Choose *Replace*.
2. Make 200 changes of any kind. I switched a conversion off and on.
3. Press *Undo* until it's disabled.

The 19 files should come back, as the question says, and as README.md does: "Changes can be undone
until you leave the page". Neither gives a limit. Instead Undo stops after 200 steps, with no files.

One change in another tab does the same. Add a file, choose *Load the sample*, and mark E-book
damaged in a second tab. Undo is disabled in the first tab with no notice, and the added file is
gone, even once the second tab has undone its change. It's fair that Undo won't erase another tab's
work, but the officer agreed to *Replace* on a promise that had no such exception.

### For the owner to decide

These follow README.md's rules. I saw each one, and it could hurt a user.

1. **Should a removal erase the record that a copy has lost hand work?** Add Retouched scan as a
   Verified copy of the Herbal, with its image retouched, and Text under it by Recognize text. Text
   is tagged "Corrections lost". Remove just Retouched scan, and the tag and its line in the
   inspector go, with no warning. A removal that would hide a lost quality is refused.
2. **Should a file stay on the rescue list once it has been copied elsewhere?** Switch off Move DjVu
   to PDF. Web server's list has Reading room edition, under "Copy these elsewhere, and nothing
   would be lost for good". Give it a Verified copy in Tape vault. It's still on the list, and still
   "Lost for good", with no mention of the backup.
3. **Should a damaged file read "Replaced" when its heir can't be remade, and it could be?** Mark
   Exhibition master damaged, and record its job as done. Then mark the new copy, the Herbal and
   Vault copy damaged. The new copy "Can't be remade". Exhibition master reads "Replaced" and has no
   job, though its inspector lists a route from Cropped pages.
4. **Should removing a middle replacement put the first file back in the plan unannounced?** Remake
   Catalog image from a backup. Then back up the new copy, mark it damaged, and remake that too.
   Remove just the first new copy. Catalog image goes from "Replaced" to "To remake", though the
   second is intact. The ticket asks that the record go, but neither the question nor the notice
   says what follows.

I also saw README.md's limits on an original's form and on a replaced file in a forecast. They're as
it describes them.

## 2027-01-09, at a222cb0

A second look at the same code, where the review above didn't go. Two more bugs. Neither breaks a
proved rule. I didn't try the two above again.

**What I tried,** on the released page in Chromium:

- 36 random sessions of 920 changes in all, with waivers, requirements, hand work, lost places, 174
  jobs recorded as done and 66 settled. A model of my own agreed with every status and false master,
  and with all four lists of 999 forecasts. Each job's listed steps met its file's requirements, and
  warned just when they'd make a false master. The model didn't check which route wins a tie. Undo
  and Redo went back and forth through every session exactly.
- Dragging rows with the mouse, double clicks on *Settle for the nearest* and *Remove*, a held Enter,
  Ctrl+Z and Escape in forms, a sorted table, and leaving the page and coming back.
- Older and oddly edited collections. Tabs of two earlier releases left open beside this one, neither
  of which spoiled what this one had saved.
- 540 files with 150 conversions, where a change took 4 seconds. Up to 18,000 files, on every screen.

### Bugs

**1. The plan remakes a true master as a false one, though the same step from its intact original
would give a true one.**

1. In the sample, add a conversion called Add a text layer. Set Searchable text to "Adds it by
   machine", and leave the rest.
2. Add Searchable scan as a copy of the Herbal by that conversion.
3. Mark Vault copy damaged, and open the plan.

The job should be the Herbal, then Pack without loss. That's how Vault copy was made, it gives an
unflagged master, and it's what the plan says without step 2. SPEC.md asks for "the best surviving
sources", and one that makes a false master isn't that.

Instead the job is Searchable scan, then Pack without loss, and says "The new copy would be a false
master. Its line would have lost machine-read text." No other route is offered or mentioned. *Record
as done* adds a "False master" that holds just what the true one would. README.md's list of ties
allows this, as "the richer source", but the copy gains nothing from that source.

**2. In a large collection, each *Record as done* freezes the page for minutes.**

1. Open a collection that has the sample's 18 files 1,000 times over, with new ids. It fits in the
   browser's store, and saves with no warning.
2. Mark TIFF obsolete, open the plan, and press the first *Record as done*.

It should take seconds, as a change in the outline does. It took 148 seconds, and that's one job of
9,000. Marking the format is slow too. README.md sets no limit on files, and its times for 5,000
leave out both of these screens.

| Files  | A change in the outline | Marking TIFF obsolete | *Record as done* |
|--------|-------------------------|-----------------------|------------------|
| 5,040  | 0.3 s                   | 2 s                   | 6 to 8 s         |
| 14,400 | 1.3 s                   | 14 to 36 s            | 63 to 93 s       |
| 18,000 | 3.5 s                   | 38 s                  | 148 s            |

### For the owner to decide

These follow README.md's rules or the tests. I saw each one, and it could hurt a user.

1. **Should "Only saves as 24-bit color" let 48-bit color through?** Add Export as TIFF, which writes
   TIFF and has that choice for Color. Switch off Unpack to TIFF, and mark the Herbal damaged. Its job
   runs Export as TIFF on Vault copy, and says "The new copy would hold all that this one does". The
   copy is recorded as a true master in 48-bit color, and the Herbal as "Replaced". Likewise a copy by
   "Only saves as grayscale" holds 48-bit color, and makes the Chart "Replaceable". The choice means
   padding, which never lowers a level, but it reads as a limit. A tool that always writes one level,
   up or down, can't be recorded as one conversion.
2. **Should a tab that can't save say so when another tab has saved since?** With the store full, add
   a file in one tab. Free the space, and add a different file in a second tab. The first tab doesn't
   show that file, and its later changes still aren't saved. Its warning only says to download the
   collection. Reload it and open that download, and the second tab's file is gone, after just the
   usual question.
3. **Should a collection that couldn't be read be offered for download?** The page shows the sample,
   with a warning that goes at the first change. The old text is set aside in the browser's store, but
   the page never says so, and has no way to get it. I had to alter the store by hand to see this.
4. **Should a second remade copy get a name of its own?** Record Web images as done, mark the new copy
   damaged, and record that as done too. Two files are now called "Web images (remade)". The
   downloaded plan says to make Thumbnails "From Web images (remade)", and not which. *Made from* and
   *Find a file* list the damaged one and the good one in the same words.

One blemish: from about ten copies deep, in a window 1,280 pixels wide, a row's gauges slide out from
under their headings.
