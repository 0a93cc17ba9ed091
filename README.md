# Which bike was this?

Bikes come back to a bike-share depot from canals and alleys, resprayed and without their plates.
This page helps the recovery clerk work out which missing bike a wreck used to be. It asks about the
wreck's welds, narrows the list with any scraps of the frame number, and ends in a finding that can
be printed. It runs in the browser with no server, and starts with the invented fleet of Eelbrook
City Bikes, which has 18 production batches and 60 missing bikes.

To start it, run `stet run --watch` in this folder, and open the address that it prints. To put it
on a file host, run `stet release`, and copy site/dist there. It's written in Stet, whose pages are
experimental, and it has only been tried in Chromium.

## From the first question to a closed case

The wreck that you're examining is on the *bench*, and the others wait in the *Yard*. This example
starts from the sample fleet, in a browser that hasn't used the page. A test follows the same steps.

1. The page opens on "How do the seat stays reach the seat tube?" Click the drawing called
   **Bowed**. The list beside the question drops to 22 of 60 missing bikes.
2. It asks about the frame's shape. Click **Single beam**, which leaves 11 bikes.
3. It asks about the rear axle slot. Click **Closed hole**. The page says "3 missing bikes still
   fit". They're all from one batch, so only the frame number can tell them apart.
4. Click **Read the frame number**. Say that you can make out a 9, a rusted character and a 5. Type
   `9?5`, and click **Add scrap**.
5. Click **See the finding**. It says "This is bike 4567", and gives four reasons, which leave 22,
   11, 3 and 1 of the missing bikes. Type `Lock Nine` under "Found at". **Print** would put it on
   paper.
6. Click **Mark as recovered**, and then **Take it off**. The page says "Bike 4567 is marked as
   recovered, and W1 is closed." The bench is clear, and 59 bikes are missing.
7. Click **Yard**. Its one row is W1, which is Closed. **Read the finding** shows the finding that's
   kept from today, which you can print again.

With a real wreck, click "Can't tell" for anything that you can't see, and click an earlier answer
to change it. The keys 1, 2, 3 and ? answer too. If the finding can't name one bike, click "Shelve
this wreck", and it waits in the Yard until you know more.

## Rules that must always hold

A *clue* is a weld that has been answered, a scrap of the frame number that has been added, or the
date of the wreck's tag. A *follow-up* is a question that only applies after one answer, its
*premise*, as "Rack legs" does after "Flat rack". The first four rules are the brief's.

1. An answer about a saddle, a basket or a lock may reorder the candidates, but never removes one.
2. "Can't tell" rules nothing out.
3. Changing an answer keeps every other answer that still applies. A follow-up whose premise is
   changed, even to "Can't tell", is set aside. It stays in sight, but counts for nothing until its
   premise comes back.
4. A finding names a bike only when exactly one missing bike fits every clue, and otherwise says
   what remains uncertain. It always gives its reasons.
5. A case is only closed on a bike that fits all of its evidence, a typed scrap included.
6. A bike has at most one closed case, history aside, and is recovered for as long as it has one. In
   that time it can't be deleted, and its plate, frame number and "Recovered on" can't change.
7. A kept finding never changes, whatever happens to the records, the other wrecks or its place's
   name.
8. Moving wrecks between bench and shelf never loses or mixes their evidence.
9. A wreck keeps its first tag. No tag is given twice, unless a crash came within five seconds of
   it.
10. Renaming a place changes the "Found at" of the tagged wrecks that have it, and nothing else.
11. Searching the Yard for any word of a row's finding finds that row, unless the State filter hides
    it. A search only changes which rows are shown.
12. No two batches share their letters, no two bikes share a plate or a frame number, and every bike
    has a batch.
13. A change to the records or the yard is saved whole or refused whole. When the page says that
    nothing has changed, nothing has.
14. It takes a yes to throw away a real wreck's work, close or reopen a case, delete a record or
    restore a backup. The yes lapses if another tab has changed that case or record, or for Restore,
    the yard.

## The rest of the page

**The questions.** The key asks about the weld that best splits the batches that are left, counting
those with no missing bike too. When no weld can, it asks about the bolt-ons that would reorder the
bikes. Bikes that agree with as many hints stay in the order that they were reported or last
corrected.

**The frame number** is two letters and five digits. In a scrap, `4?7` has an unreadable character
in the middle, `3/8` is one character that may be either, and O and I are read as 0 and 1. Scraps
may overlap. One that's still in the field is added when you go to the finding, shelve or close. If
it has a mistake, or rules out the bike that you're closing on, it stays in the field, nothing is
tagged, and the page says why.

**The finding** goes by elimination among the bikes that were reported missing, and says so. It
names the last missing bike even with no evidence, and says that there's none yet. A finding that
names a bike says which clues it leans on. No clue outweighs another, so if they disagree, nothing
fits, and the finding says which one to check again, if taking back one would let a bike fit. A
finding that names one bike, or none, also lists the recovered bikes that would fit. There and in
the Yard, more than five plates are just counted.

**Practice.** "Dredge up a practice wreck" draws one of the missing bikes, resprayed and muddy, with
swapped parts and a rusted number. The finding tells you if you've misread it.

**Shelving.** "Shelve this wreck" keeps the whole case in the Yard, and clears the bench without
asking. "New wreck" and practice do the same to a tagged wreck. An empty bench or a practice wreck
can't be shelved. "Put on the bench" fetches a wreck as it was left, and first shelves any real work
that's there. "Discard" removes a shelved wreck. A wreck gets a dated tag, W1, W2 and so on, when
it's first shelved or closed. A bike that was last seen after that day never fits it, and if that
rules one out, it's the finding's first reason. One that was last seen on that very day may still
fit.

**The Yard** lists the tagged wrecks, newest first, and shows each open one's finding by today's
records. Open wrecks rule nothing out for each other, but a real wreck's row and finding give the
tags of the others that name its bike. A closed case's row says "Check again" while a missing bike
fits it. The search covers every page, and all that a row shows apart from its buttons. It doesn't
find a plate that a row only counts.

**Closing and reopening.** "Mark as recovered" closes the case, and keeps its finding, dated that
day. "Reopen" drops the kept finding, shelves the wreck and makes its bike missing again. If a
recovered bike is really lost once more, report it with "Missing again", no earlier than its
recovery. Its closed case becomes history, which can be read and printed, but is never reopened,
checked again or removed, and locks nothing.

**Places.** "Rename a place" offers the tagged wrecks' places in alphabetical order, and the one you
choose stays in the list even if another tab takes its last wreck away. It renames every tagged
wreck that has that place when you save, whatever the search shows, or says that none has. Spaces at
either end don't count, capitals do, and a blank isn't a place. A name that's in use makes the two
one place. A closed case or history has the new name in its row, and keeps it if it's reopened. A
tagged wreck on the bench stays there with its saved work, so an answer that another tab couldn't
save is dropped, as it is by shelving.

**The records** are added and corrected under Batches and Missing bikes. A bike can't be recovered
before it was last seen, and neither date can be after today, by the browser's own calendar. A date
that a record already has, from an older save or a backup, is kept and counts like any other. The
browser asks before Back or a reload drops a half-filled form, but Escape and Cancel don't ask.

**Saving.** Everything is kept in this browser alone, and every tab shares one bench. What has been
saved for five seconds survives a killed browser or a power cut. If a change to the records or the
yard can't be saved, its form stays open, and the tab goes on following the others. Shelving,
fetching, closing, reopening and renaming need 2,000 characters of free storage, but discarding
needs none. Answers that can't be saved still count until a reload, and a notice says that they
weren't saved.

**Backups.** "Back up", under Missing bikes, writes the records and every tagged wreck to a file,
with one on the bench as shelved. "Restore" replaces both, and clears the bench only if its wreck is
tagged. Tags go on from the highest that this browser or that backup has given. A backup that breaks
rule 6 or 12 is refused, and a save or backup from before there was a yard opens with an empty one.
If the saved records can't be read, the page shows the sample fleet and an empty yard under a
warning, and neither can be changed until a backup is restored.

## What is proved, and what is only tested

A proof holds for any fleet and any answers. It's about the records, yard and bench that one tab
holds, and says nothing of a step that crashes, or of what's drawn on the screen.

**The evidence.** Rules 1 to 3 are proved. So is that a wreck on the missing list is never ruled out
while every clue agrees with its records, and that no candidate is recovered or contradicts a clue.
Adding or removing a scrap keeps the rest of the evidence, and a new wreck starts with none. The key
never repeats a question, or asks a follow-up without its premise, and it picks the weld that it
rates best. The rating itself, ties, what's asked after the welds, and how hints are counted to
order the candidates are only tested. So is turning what's typed into a scrap.

**The finding.** It's proved to name a bike just when exactly one fits, and to have them all if
several do. Its reasons are the clues, each with the true count of the bikes that it rules out and
leaves. It's also proved to have just the clues that alone rule some bike out, and just the welds
and characters in which the remaining bikes differ. "Already recovered", "Check again" and the tags
that it gives of other wrecks are only tested, as is adding a typed scrap on the way to it.

**The records.** Rule 12 is proved, and so is that changing one record changes no other. Such a
change is only refused if it would break a rule, if the record has changed since it was opened, or
if a closed case locks it. No report, correction or "Missing again" gives a bike a new date after
today, or a recovery before it was last seen. A backup or an older save may still hold such dates.
That a closed case lets its bike's other details be corrected is only tested, as is that "today" is
the browser's own.

**The yard.** Rules 5 to 8 and 10 are proved, though a closed case from an older save or a backup is
taken as it is. A wreck keeps its first tag, and a new tag follows the last one that was saved.
Closing recovers just its bike, reopening makes just that bike missing, and discarding removes just
one shelved wreck. The Yard works out just the bikes that fit each wreck, and just the other open
wrecks that name its bike. What's copied into a kept finding, apart from its bike, date, answers and
scraps, is only tested.

**The buttons.** The claims in site/src/app.stet prove that only a question's buttons and keys give
an answer, that only a scrap's own row removes it, and that each step in rule 14 takes a yes. They
rely on Stet's experimental model of a page. That a dialog asks the right question, that its yes
lapses, and that a form passes on just what was entered are only tested.

**Searching and saving are only tested.** That's rules 11 and 13, the crash in rule 9, and all that
involves two tabs or a backup's file. The tests try each change with the storage full, and each
change to the records after another tab's save and over a damaged save. They search for every word
on the screen, and in a yard of 600 wrecks. test/killed_browser.py, which needs Python, kills a real
Chromium five seconds after a save. A real power cut hasn't been tried.

The tests also compare the rules with a slow, plain key and a plain yard, in thousands of made-up
depots, and read back whole sessions in two tabs, the drawings and the printout. Rules 6 and 12, and
the form of each record, are checked again whenever a save or a backup is read.

## Known limits

### Dates and names

- **A late report needs its true "Last seen on".** The form offers today, and a bike never fits a
  wreck that was tagged before that day, so the wreck's row may name another bike. Enter the day that
  the bike was really last seen, or correct it afterward.
- **An older save or a backup may have a day that hasn't come.** It rules its bike out for any
  wreck that's tagged before then, with no warning. Look at the top of Missing bikes, which has the
  latest first, and correct it.
- **A fetched wreck's examiner carries on to the next wreck.** After putting someone else's wreck on
  the bench, check "Examined by" on the next finding before you shelve, close or print it.
- **A finding that's left open keeps its date.** Before printing one from an earlier day, go to
  another step and back.
- **A renamed place has its old name on a kept finding.** The Yard's row has the new one, so look the
  case up by its tag.

### Findings

- **A closed case isn't flagged if its own bike stops fitting.** After correcting a batch's welds,
  read the kept findings for its bikes, and reopen any that leaned on the old ones.
- **A frame number's letters don't narrow the batches,** so the key may ask about welds that all the
  bikes left share. Go by the count of missing bikes, and go to the finding when it's down to one.
- **An open finding leaves out a scrap that another tab has typed but not added,** though closing
  counts it. Before printing, go to Frame number and back.

### Tabs and notices

- **A yes to Restore drops what another tab changed in the register while it was asking.** It only
  lapses for a tagged wreck. Finish in the other tabs, and back up, before you restore.
- **"Your changes couldn't be saved" doesn't come back once it's dismissed,** though later answers
  aren't saved either. Make room, and give an answer again to save them all, before you reload.
- **A tab with an answer that it couldn't save stops following the bench** if another tab then saves
  one. Its finding, and that wreck's row in the Yard, may be out of date, and it can't shelve or close.
  Note its answers, reload it, and enter them again.
- **A notice can cover a form's Save and Cancel,** and stays while the pointer is on it. Dismiss it.

### Storage

- **Nothing warns before the storage is full.** It holds about 5 MB, or some 3,000 closed cases, and
  those and history can't be discarded. Back up often, and discard shelved wrecks to make room.
- **A damaged save that fills over half of the storage has to be cleared by hand before a restore,**
  since a restore keeps a copy of it. Check that you have a backup, close the page's tabs, and delete
  the site's data in the browser's settings. Then open the page, and restore before doing anything
  else. That forgets the bench, and any tags given since the backup, so retag those wrecks.
- **The copy of a smaller damaged save goes on taking up room.** To be rid of it, back up, clear the
  site's data in the same way, and restore.
- **Surviving a crash needs room,** on the disk and in the site's storage, and the page doesn't warn if
  there's none. If the browser crashes while either is full, check the Yard against the wrecks' tags.
- **A tab that's still running an older build** says that the records can't be read once a newer one
  has opened. Reload it, and don't restore there.
- **Going back to an older build takes a backup,** for the same reason. One from before the yard can't
  read that either. One from before "Rename a place" drops the new name of a closed case's place, or
  refuses a backup that has one.

## The code

site/src/rules has the rules, with no vars or views. Start with promises.stet, for the evidence, and
book.stet, for the *book*: the records, the yard and the bench, which are saved as one value. Each
kind of action on it is in rules/book/, and rules/refusals.stet has every reason to refuse one.

bench/ is the screen that identifies a wreck, yard/ lists the tagged ones, records/ has the other
two screens, and drawing/ builds every picture from one set of parts. A screen changes the book
through depot.stet, or through bench/casework.stet if the bench is involved. Only saves.stet touches
the storage. The page tests share their steps in clerk.tests.

Before a change lands, run `stet prove --thorough`, and then `stet test --thorough --scripts`.

The page uses Stet's look, icons, tabs, dialog, toasts, tooltips, shortcuts, uploads, data_table and
zoomable. It leaves out the combobox, since a plain select is quicker for a few dozen batches, and
shows a place's spellings side by side.
