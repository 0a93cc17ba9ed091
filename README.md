# Which bike was this?

A key that helps a bike-share depot work out which missing bike a stripped or resprayed wreck used
to be. It runs in the browser with no server, and starts with the invented fleet of Eelbrook City
Bikes: 18 production batches and 60 missing bikes.

It's written in Stet, whose pages are experimental. It has only been tried in Chromium.

    stet run --watch    # serves the page, and prints its address
    stet test           # runs the tests, and with --scripts kills a real browser too
    stet prove          # proves the claims
    stet release        # writes the site to site/dist

## Using it

1. **Questions.** Pick the drawing that matches the wreck, or "Can't tell". The keys are 1, 2, 3
   and ?. Click an earlier answer to change it.
2. **Frame number.** Add each scrap that you can read. `4?7` has an unreadable character in the
   middle, and `3/8` is one character that may be either. One that's still in the field is added on
   the way to the finding.
3. **Finding.** Print it. If it names a bike, you can take that off the missing list. If not,
   shelve the wreck, and it waits in the **Yard**.

## Rules that must always hold

A *clue* is a weld that has been answered, a scrap of the frame number that has been added, or the
date of the wreck's tag. A *follow-up* is a question that only applies after one answer, its
*premise*, as "Rack legs" does after "Flat rack". The first four rules are the brief's.

1. An answer about a saddle, a basket or a lock may reorder the candidates, but never removes one.
2. "Can't tell" rules nothing out.
3. Changing an answer keeps every other answer that still applies. A follow-up whose premise is
   changed, even to "Can't tell", is set aside. It stays in sight, and is no clue until that comes back.
4. A finding names a bike only when exactly one missing bike fits every clue, and otherwise says what
   remains uncertain. It always gives its reasons.
5. A case is only closed on a bike that fits all of its evidence, a typed scrap included.
6. A bike has at most one closed case, history aside, and is recovered for as long as it has one.
   In that time it can't be deleted, and its plate, frame number and "Recovered on" can't change.
7. A kept finding never changes, whatever happens to the records, the other wrecks or its place's name.
8. Moving wrecks between bench and shelf never loses or mixes their evidence.
9. A wreck keeps its first tag. No tag is given twice, unless a crash came within five seconds of it.
10. Renaming a place changes the "Found at" of the tagged wrecks that have it, and nothing else.
11. Searching the Yard for any word of a row's finding finds that row, unless the State filter hides
    it. A search only changes which rows are shown.
12. No two batches share their letters, no two bikes share a plate or a frame number, and every bike
    has a batch.
13. A change to the records or the yard is saved whole or refused whole. When the page says that
    nothing has changed, nothing has.
14. It takes a yes to throw away a real wreck's work, close or reopen a case, delete a record or restore
    a backup. The yes lapses if another tab has changed that case or record, or for Restore, the yard.

## The rest of the page

**The questions.** The key asks about the weld that best splits the batches that are left, counting
those with no missing bike too. When no weld can, it asks about the bolt-ons that would reorder the
bikes. Bikes that agree with as many hints stay in the order that they were reported or last corrected.

**The frame number** is two letters and five digits. In a scrap, `4?7` has an unreadable character in
the middle, `3/8` is one character that may be either, and O and I are read as 0 and 1. Scraps may
overlap. One that's still in the field is added when you go to the finding, shelve or close. If it has
a mistake, it stays in the field, and the page says why it can't go on.

**The finding** goes by elimination among the bikes that were reported missing, and says so. It names
the last missing bike even with no evidence, and says that there's none yet. No clue outweighs
another, so if they disagree, nothing fits, and the finding says which one to check again, if taking
back one would let a bike fit. A finding that names one bike, or none, also lists the recovered bikes
that would fit. There and in the Yard, more than five plates are just counted.

**Practice.** "Dredge up a practice wreck" draws one of the missing bikes, resprayed and muddy, with
swapped parts and a rusted number. The finding tells you if you've misread it.

**Shelving.** "Shelve this wreck" keeps a real wreck's whole case in the Yard, and clears the bench
without asking. "New wreck" and practice do the same to a tagged wreck. "Put on the bench" brings one
back as it was left, and first shelves any real work that's there. "Discard" removes a shelved wreck.
A wreck gets a dated tag, W1, W2 and so on, when it's first shelved or closed. A bike that was last
seen after that day never fits it, and if that rules one out, it's the finding's first reason.

**The Yard** lists the tagged wrecks, newest first, and judges the open ones by today's records. They
rule nothing out for each other, but a real wreck's finding gives the tags of the others that name its
bike. A closed case's row says "Check again" while a missing bike fits it. The search covers every
page, and all that a row shows apart from its buttons. It doesn't find a plate that a row only counts.

**Reopening.** "Reopen" drops the kept finding, shelves the wreck and makes its bike missing again.
If a recovered bike is really lost once more, report it with "Missing again", no earlier than its
recovery. Its closed case becomes history, which can be read and printed, but is never reopened,
checked again or removed, and locks nothing.

**Places.** "Rename a place" offers the tagged wrecks' places in alphabetical order, and the one you
choose stays in the list even if another tab takes its last wreck away. It renames every tagged wreck
that has that place when you save, whatever the search shows, or says that none has. Spaces at either
end don't count, capitals do, and a blank isn't a place. A name that's in use makes the two one place.
A closed case or history has the new name in its row, and keeps it if it's reopened. A tagged wreck on
the bench stays there with its saved work, so an answer that another tab couldn't save is dropped, as
it is by shelving.

**The records** are added and corrected under Batches and Missing bikes. A bike can't be recovered
before it was last seen, and neither date can be after today, by the browser's own calendar. A date
that a record already has, from an older save or a backup, is kept and counts like any other. The
browser asks before Back or a reload drops a half-filled form, but Escape and Cancel don't ask.

**Saving.** Everything is kept in this browser alone, and every tab shares one bench. What has been
saved for five seconds survives a killed browser or a power cut. If a change to the records or the
yard can't be saved, its form stays open, and the tab goes on following the others. Shelving,
fetching, closing, reopening and renaming need 2,000 characters of free storage, but discarding needs
none. Answers that can't be saved still count until a reload, and a notice says that they weren't saved.

**Backups.** "Back up", under Missing bikes, writes the records and every tagged wreck to a file, with
one on the bench as shelved. "Restore" replaces both, and clears the bench only if its wreck is tagged.
Tags go on from the highest that this browser or that backup has given. A backup that breaks rule 6 or
12 is refused, and a save or backup from before there was a yard opens with an empty one. If the saved
records can't be read, the page shows the sample fleet and an empty yard under a warning, and neither
can be changed until a backup is restored.

## Known limits

Dates and names:

- **A late report needs its true "Last seen on".** The form offers today, and a bike never fits a
  wreck that was tagged before that day, so the wreck's row may name another bike. Enter the day that
  the bike was really last seen, or correct it afterward.
- **An older save or a backup may have a day that hasn't come.** It rules its bike out for any
  wreck that's tagged before then, with no warning. Look at the top of Missing bikes, which has the
  latest first, and correct it.
- **A fetched wreck's examiner carries on to the next wreck.** After putting someone else's wreck on
  the bench, check "Examined by" on the next finding before you shelve, close or print it.
- **A finding that's left open keeps its date.** Before printing one from an earlier day, go to
  another step and back.
- **A renamed place has its old name on a kept finding.** The Yard's row has the new one, so look the
  case up by its tag.

Findings:

- **A closed case isn't flagged if its own bike stops fitting.** After correcting a batch's welds,
  read the kept findings for its bikes, and reopen any that leaned on the old ones.
- **A frame number's letters don't narrow the batches,** so the key may ask about welds that all the
  bikes left share. Go by the count of missing bikes, and go to the finding when it's down to one.
- **An open finding leaves out a scrap that another tab has typed but not added,** though closing
  counts it. Before printing, go to Frame number and back.

Tabs and notices:

- **A yes to Restore drops what another tab changed in the register while it was asking.** It only
  lapses for a tagged wreck. Finish in the other tabs, and back up, before you restore.
- **"Your changes couldn't be saved" doesn't come back once it's dismissed,** though later answers
  aren't saved either. Make room, and give an answer again to save them all, before you reload.
- **A tab with an answer that it couldn't save stops following the bench** if another tab then saves
  one. Its finding, and that wreck's row in the Yard, may be out of date, and it can't shelve or close.
  Note its answers, reload it, and enter them again.
- **A notice can cover a form's Save and Cancel,** and stays while the pointer is on it. Dismiss it.

Storage:

- **Nothing warns before the storage is full.** It holds about 5 MB, or some 3,000 closed cases, and
  those and history can't be discarded. Back up often, and discard shelved wrecks to make room.
- **A damaged save that fills over half of the storage has to be cleared by hand before a restore,**
  since a restore keeps a copy of it. Check that you have a backup, close the page's tabs, and delete
  the site's data in the browser's settings. Then open the page, and restore before doing anything
  else. That forgets the bench, and any tags given since the backup, so retag those wrecks.
- **The copy of a smaller damaged save goes on taking up room.** To be rid of it, back up, clear the
  site's data in the same way, and restore.
- **Surviving a crash needs room,** on the disk and in the site's storage, and the page doesn't warn if
  there's none. If the browser crashes while either is full, check the Yard against the wrecks' tags.
- **A tab that's still running an older build** says that the records can't be read once a newer one
  has opened. Reload it, and don't restore there.

## What is proved, and what is only tested

### Proved

These hold for any fleet and any answers. The claims are in site/src/rules, where promises.stet and
book.stet are the places to start. "Where the proofs stop", below, limits all of them.

Of the evidence:

- An answer about a saddle, a basket or a lock leaves the same batches and bikes fitting. The list
  of candidates has exactly those bikes.
- "Can't tell" rules out no batch and no bike, even when it replaces another answer.
- Changing an answer keeps every scrap and every other answer. Only its own follow-up is set aside.
- Adding or removing a scrap keeps the other scraps and the answers. A new wreck starts with neither.
- If the wreck is on the missing list, and every clue agrees with its records, it's never ruled out
  and no other bike is named.
- No candidate is a recovered bike, or one that a clue contradicts.
- The key never picks a question that has been answered, or a follow-up without its premise.

Of the finding:

- It names a bike when exactly one fits, and only then. If several fit, it has them all.
- Its reasons are the clues. The tag's date comes first, and only if it rules out a missing bike.
  Each reason counts the missing bikes that it rules out and leaves, down to those that fit.
- An answer that's set aside isn't among its reasons, its hints or what couldn't be told.
- Where it says that a clue "is all that rules out" some bikes, those are just the missing bikes
  that would fit without that clue and its follow-up, and that the clue contradicts. It omits no
  such clue.
- If several bikes fit, it lists just the welds and the characters in which they differ. There's
  always a character to list, and never a weld that's already a clue. If it lists no weld, the bikes
  have all the same welds.

Of the records:

- No two batches share their letters, no two bikes share a plate or a frame number, and every bike
  has a batch.
- No report, correction or recovery has a bike recovered before it was last seen. A backup or an
  older save may still hold such a record.
- No report, correction or "Missing again" gives a bike a date after today, unless that field had it
  already. Closing a case dates its recovery today, and only a restore brings in any other date.
- Adding, correcting, recovering or deleting one record changes no other.
- Such a change is only refused if it would break those rules, if the record has changed since it
  was opened, or if a closed case locks it.

Of the yard:

- A bike has at most one closed case, and while it has one it's recovered, and fits no wreck. It
  can't then be deleted, or have its plate, frame number or "Recovered on" changed.
- Nothing but reopening that case or restoring a backup changes a kept finding, or its evidence.
- Shelving keeps the wreck's answers, scraps, "Found at" and examiner, and adds just the typed scrap.
  Putting it on the bench brings those back, and shelves any real work first. Neither changes any
  other wreck, or a record.
- Those two are only refused for a mistyped scrap, for no real wreck to shelve, or for a wreck to
  fetch that isn't shelved. Nothing changes then.
- A wreck keeps its first tag. A new tag is dated that day, and follows the last one that was saved.
- A case is only closed on a bike that fits all of its evidence, a typed scrap included, and it keeps
  that scrap with the rest. A case from an older save or a backup is taken as it is.
- Closing recovers just the one bike that fits, and reopening makes just that bike missing.
  Discarding removes just the one wreck, and only if it's shelved.
- "Missing again" is refused before the day of the recovery. It turns just that bike's closed case
  into history, which can't be reopened.
- The places to rename are just the tagged wrecks' own, without blanks or the spaces at their ends.
- Renaming gives the new name to just the tagged wrecks that have that place, and counts them. It's
  only refused if there are none, and nothing changes then. A reopened case keeps the new name.
- Renaming changes no wreck's answers, scraps, tag, state or examiner, no record, and nothing on a
  kept finding. The bench keeps its wreck and its work, and an untagged wreck keeps its place too.
- For every wreck, the Yard works out just the missing bikes that fit it, and just the other open
  wrecks that name the same bike.

Of every button and key on the page, by the claims in site/src/app.stet:

- Only a question's buttons and keys give an answer, and only a scrap's own row removes a scrap.
- A real wreck's answers, scraps, half-typed scrap and "Found at" are only cleared from the bench
  after a yes in a dialog, or as the wreck is shelved or closed.
- "Mark as recovered", "Reopen", "Discard", deleting a record and restoring a backup each take a yes.

### Where the proofs stop

- **Saving, and other tabs.** The proofs are about the records, yard and bench that one tab holds.
  That those are the latest, and that a change is saved whole or refused whole, is only tested. The
  page also refuses a change if the storage is full, the records can't be read, or another tab has
  changed the case. That saves outlast a crash is only tested too.
- **A scrap that's typed but not added** isn't a clue. Adding it on the way to the finding is only
  tested, and a finding that's already open in another tab leaves it out.
- **The next question.** The key rates each weld that it could ask about, and it's proved to pick the
  best, if any rates above zero. That the rating counts the pairs of batches told apart is only
  tested. So are ties, what's asked after the welds, and when the questions end.
- **The order of the candidates.** They're sorted by a count of the hints that agree. The counting,
  the parts that the workshop replaced, and ties are only tested.
- **Buttons and forms.** It's only tested that each passes on just what was pressed, typed or chosen,
  and that the yard passes a change on to the records and saves nothing else. So is that a dialog
  asks the right question, and that its yes lapses if the case changes.
- **Closed cases.** What's copied into a kept finding, apart from its bike, date, answers and scraps,
  is only tested. So is that a closed case lets its bike's other details be corrected.
- **What's on the screen.** No claim says what's drawn, so tests read back the findings, the Yard's
  rows and the list of places. That includes "already recovered", "Check again", and the tags that a
  finding gives of wrecks that name the same bike.
- A claim says nothing of a step that crashes, and those about buttons and keys rely on Stet's
  experimental model of a page.

### Only tested

- The questions, the order, the reasons and the doubts are compared with a plain key
  (rules/model.tests) in thousands of made-up depots (rules/depots.tests). Those have recovered
  bikes, batches with none missing, and batches that are alike. That also checks which questions
  are follow-ups. Practice wrecks are solved in the same depots.
- The yard book is compared with a plain yard after each step of random days of work, with backups
  and restores and renamed places among them (rules/plain_yard.tests).
- Renaming a place is tried with kept findings, from two tabs, with the storage full, and in a yard of
  600 wrecks (yard/rename_form.tests and large.tests).
- Whole sessions, in two tabs, are compared with that key after each step (bench/sessions.tests).
- Searching for any word of a row's finding finds that row, and searching changes nothing that's
  saved. Every word on the screen is tried, in made-up yards and in the register (searches.tests).
  yard/large.tests searches 600 wrecks and 1,000 bikes. Its speed is timed by hand, with `stet profile`.
- Each change to the records is tried with the storage full, after another tab's save, and with
  records that can't be read. The yard's actions are tried with the storage full (depot.tests).
- A restore is tried over sound and damaged saves with little real room (refusals.tests). After each
  kind of refusal, nothing stored has changed, and the tab still follows another (depot.tests).
- Chromium is killed five seconds after a save, and started again (test/killed_browser.py, which
  needs Python). A real power cut hasn't been tried. saves.tests opens an older build's saves.
- That "today" is the browser's own as a form is saved, in three time zones (records/dates.tests).
- Turning what's typed into a scrap, the drawings, the printout, the forms, saving and backups.

### Checked as it runs

Saved records and backups are checked against the first rule of the records, and the first of the
yard, as they're read. The form of a plate, a batch's letters and a bike's digits is checked there
and in the forms, as is that a batch has one choice for each of its features.

## The code

site/src/rules has the rules, with no vars or views, and its proofs/ has their lemmas. drawing/
builds every picture from one set of parts. bench/ is the screen that identifies a wreck, yard/
lists the tagged ones, and records/ has the other two screens.

The records, the yard and which wreck is on the bench are saved as one value (rules/book.stet).
The work on that wreck is saved beside it, as bench/casework.stet explains. Both are in Stet's
`:unsent` area, which outlasts a crash, and saves.stet moves an older build's saves there.

An older build then says that the saved records can't be read, so going back to one takes a backup.
One from before the yard can't read that either. One from before "Rename a place" drops the new name
of a closed case's place, or refuses a backup that has one.

The page uses Stet's look, icons, tabs, dialog, toasts, tooltips, shortcuts, uploads, data_table and
zoomable. It leaves out the combobox, since a plain select is quicker for a few dozen batches, and
shows a place's spellings side by side.
