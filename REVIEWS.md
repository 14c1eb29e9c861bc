# Reviews

## 2027-01-09, at 86c421c

Two bugs. Neither is in the proved rules, or in *Remove just this file*.

**What I tried,** on the released page in Chromium:

- 100 drawn collections of 12 files, with no replacements or waivers, against a model of my own.
  Every status, false master and "Lost for good" list agreed, as did 47 removals and 53 refusals.
- Removing a replacement, a file with hand work, and a file at a phone's width. Pressing *Record as
  done* twice. Moving files by the keys. Long, Arabic, Japanese and HTML-like names.
- Opening a file that's cut short, empty, doubled or starts with a byte order mark, and one file
  twice. Two tabs, with open forms and with a full store. Killing the browser once, which lost
  nothing.
- 1,000 more files in one work, a line of 300 copies, and 100 replacements in a row. No change took
  over 0.6 seconds.

### Bugs

Each starts from the sample.

**1. An open form saves a copy under a file that the officer never chose.**

1. In one tab, add Staging as a Verified copy of the Chart. Choose *Add a copy* on Staging, name it
   Chart backup, choose Verified copy, and leave the form open.
2. In a second tab, remove Staging. Then add Tide staging as a Verified copy of the Tide Tables.
3. Press *Save* in the first tab.

It should be refused. README.md says that a form "that's left open while another tab changes what
it's about is refused, and says so", and it is refused if Tide staging isn't added.

Instead "Made from" changes by itself, and Chart backup is saved with no message as a PDF "made from
Tide staging". Mark Tide staging "Not kept", and the Tide Tables reads "Replaceable", from Chart
backup. It has no backup, and should read "Irreplaceable".

The form's conversion does the same. Choose Encode as WebP for a copy of the Chart, and in the second
tab remove that conversion and add one called Mirror. The copy is saved as a TIFF made by Mirror.

**2. A replaced collection can be lost for good, though the page has promised that Undo brings it
back.**

1. Add a file of your own, and choose *Start with no files*. The question says "Undo brings that
   back until you leave the page". Choose *Replace*.
2. Make 200 changes of any kind. I switched a conversion off and on.
3. Press *Undo* until it's disabled.

The 19 files should come back, as the question says, and as README.md does: "Changes can be undone
until you leave the page". Neither gives a limit. Instead Undo stops after 200 steps, with no files.

One change in another tab does the same. Add a file, choose *Load the sample*, and mark E-book
damaged in a second tab. Undo is disabled in the first tab with no notice, and the added file is
gone, even once the second tab has undone its change. It's fair that Undo won't erase another tab's
work, but the officer agreed to *Replace* on a promise that had no such exception.

### For the owner to decide

These follow README.md's rules. I saw each one, and it could hurt a user.

1. **Should a removal erase the record that a copy has lost hand work?** Add Retouched scan as a
   Verified copy of the Herbal, with its image retouched, and Text under it by Recognize text. Text
   is tagged "Corrections lost". Remove just Retouched scan, and the tag and its line in the
   inspector go, with no warning. A removal that would hide a lost quality is refused.
2. **Should a file stay on the rescue list once it has been copied elsewhere?** Switch off Move DjVu
   to PDF. Web server's list has Reading room edition, under "Copy these elsewhere, and nothing
   would be lost for good". Give it a Verified copy in Tape vault. It's still on the list, and still
   "Lost for good", with no mention of the backup.
3. **Should a damaged file read "Replaced" when its heir can't be remade, and it could be?** Mark
   Exhibition master damaged, and record its job as done. Then mark the new copy, the Herbal and
   Vault copy damaged. The new copy "Can't be remade". Exhibition master reads "Replaced" and has no
   job, though its inspector lists a route from Cropped pages.
4. **Should removing a middle replacement put the first file back in the plan unannounced?** Remake
   Catalog image from a backup. Then back up the new copy, mark it damaged, and remake that too.
   Remove just the first new copy. Catalog image goes from "Replaced" to "To remake", though the
   second is intact. The ticket asks that the record go, but neither the question nor the notice
   says what follows.

I also saw README.md's limits on an original's form and on a replaced file in a forecast. They're as
it describes them.
