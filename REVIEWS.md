# Reviews

## 8 January 2027, of commit 4855079

I read the rules, their claims and the handlers, and drove the built page in Chromium. I tried:

- double clicks, keys under a dialog, odd plates and dates, four time zones, and a printout;
- renaming open, closed and benched wrecks, with odd names, and the Yard's search and filter;
- two tabs, storage that's really full, a damaged save, and quitting or killing the browser;
- restoring a backup twice, and one that's empty or cut short;
- 4,000 bikes and 2,800 wrecks, where no step took over a second.

No proved rule failed, and I found no bug in "Rename a place". Each case below starts from a new
browser profile, with the sample fleet.

### Bugs, worst first

**1. A case can be closed on a bike that its typed scrap rules out.**

- Input: in tab A, add the scrap `3915` and press "See the finding". In tab B, type `HB` under
  Frame number, without adding it. In A, press "Mark as recovered", and say yes.
- Right: the scrap counts, or the case isn't closed. README.md says that a scrap in the field is added
  on the way to the finding, and the same steps in one tab give "No missing bike fits".
- Seen: "Bike 4567 is marked as recovered, and W1 is closed." Neither the kept finding nor its row
  mentions the scrap. Reopen W1 and put it on the bench, and its finding is "No missing bike fits".

**2. If the browser is killed, a closed case is lost without a word, and its tag is given again.**

- Input: shelve the scrap `KA3197` as W1, and wait 12 seconds. Add `TD2391`, and mark bike 4567 as
  recovered, which closes W2. Wait 30 seconds, kill all of the browser's processes, and start it
  again. Shelve the scrap `HA52049`.
- Right: W2 is closed on 4567, and the new wreck is W3. The page had said that W2 was closed, and
  README.md says that tags are never reused.
- Seen: the Yard has only W1, 4567 is missing again, W2's evidence is gone, and the new wreck is
  tagged W2. Nothing was lost when the kill came after 75 seconds, or when the browser quit normally.

**3. After a refused save, a tab can name one bike while two fit.**

- Input: open two tabs before any record has been saved. Fill the storage, and have tab A's report of
  any bike refused. Cancel it, and make room. In B, report bike 7002, of batch TD, with the digits
  23916. In A, add the scrap `TD2391`, and see the finding.
- Right: "It could be any of 2 bikes", as B says. SPEC.md names a bike only when exactly one fits.
- Seen: A says "This is bike 4567", and offers to print it. Its notice only says that changes
  couldn't be saved. "Mark as recovered" is refused. It didn't happen once a record had been saved.

**4. A finding that's left open keeps the day it was opened, even one before its wreck's tag.**

- Input: on 8 January, add `HA52049` in tab A, and leave it on the finding. Move the clock on a day.
  In tab B, shelve the wreck, and put it back on the bench.
- Right: A's finding, ready to print, is dated 9 January.
- Seen: its heading reads "W1, tagged Jan 9, 2027", and is dated "Jan 8, 2027". In one tab too, the
  date stays until the clerk leaves the finding.

### For the owner to decide

- **Should a closed case be flagged when its own bike stops fitting?** Close one on Bowed and
  `TD2391`, and then correct batch TD's seat stays to Dropped. The row has no "Check again".
- **Should "Last seen on" take a future day?** Mistype bike 4567's as 20 September 2027, and it's
  saved with no warning. `TD239` fits two bikes on the bench, but once shelved its row reads "This is
  bike 4574". Only the finding's first reason shows why.
- **Whose name goes on the next wreck?** If Bob fetches a wreck that Ann examined, and shelves it,
  his next wreck is filed as examined by Ann. He only sees that if he opens its finding.
- **Should a notice come back after it's dismissed?** With the storage full, dismiss "Your changes
  couldn't be saved". Later answers aren't saved either, with no notice, and a reload drops them
  without asking.
- **Should a tab recover from an answer that it couldn't save?** If another tab then saves one, the
  first no longer shows the shared bench, and can't save or shelve even with room. It advises a
  reload, which drops its own answers.
- **May a renamed place have two names?** A closed case's row has the new one, and its kept finding
  prints the old. README.md and the form say so.
- **What happens when the yard outgrows the browser?** The large yard above took about four fifths
  of the storage. Closed cases and history can't be discarded, and nothing warns before it's full.

## 8 January 2027, second review, of commit aa0edfa

The code is the same as above, so those four bugs are still open. I drove the released page in
Chromium, where the first review hadn't looked. I tried:

- restoring over a damaged save, with a large yard or little room, and restoring an older backup;
- a tab that's frozen or reached by Back, blocked or cleared storage, and the page in a subfolder;
- restoring another fleet while five tabs had findings, tables and forms open, and Back under a dialog;
- a half-typed date, odd batch names in the filter, five locales, modifier keys and an empty fleet;
- a phone, printouts that are long or in dark mode, and the drawings of twelve practice wrecks;
- about 8,800 random steps in two tabs, with restores among them. After each, both tabs' findings and
  Yard rows matched a key that I wrote separately, and no kept finding had changed.

No proved rule failed. Both bugs need a save that can't be read, which I made by cutting the text of
`localStorage.fleet` short. I didn't see the page damage a save itself. For a large yard, I closed W1
on bike 4567 with Bowed, Single beam and `TD2391`, and backed up. I copied that case and its bike in
the file, with new tags, plates and digits, and restored it.

### Bugs, worst first

**5. A refused restore makes the sample fleet the depot's records, and takes the warning away.**

- Input: with 2,601 closed cases, back up. Cut the save to half its length, and reload. The page warns
  that this is the sample fleet. Restore the backup, and say yes. Add `TD23915`, and see the finding.
- Right: the backup is restored. Or else nothing changes, and the warning and the lock stay. README.md
  says that the sample can't be changed until a backup is restored.
- Seen: "That couldn't be saved, so nothing has changed." But the warning is gone, even after a reload,
  and the sample's 60 bikes are now saved as the records. The finding is "This is bike 4567", which
  the depot's records have as recovered. It can be closed, and is tagged W1, though tags up to W2601
  were given. Restoring the backup again is refused.
- A small depot loses the warning too. Shelve two wrecks, cut five characters off the save, leave
  25,000 characters of storage free, and restore a backup of 361 bikes.

**6. Once a yard fills over half of the storage, no backup can replace a damaged save of it.**

- Input: with 2,001 closed cases, which take 2.8 million characters, back up. Cut five characters off
  the save, and reload. Restore the backup, and say yes.
- Right: it's restored, as the warning says that it will be. It's the same yard that fitted before,
  and nothing else is using the storage.
- Seen: "That couldn't be saved, so nothing has changed", and the same after a reload. The warning's
  other advice, to back up the sample and restore that, is refused too. So nothing can be reported,
  shelved or closed, and the page offers no way out. The backup did restore once I had emptied the
  storage by hand, which the page never suggests.
- With 1,501 cases the restore works. But a copy of the damaged save then stays in two fifths of the
  storage, and the page neither mentions it nor offers to remove it.

### For the owner to decide

- **Should a late report warn of the wrecks that its date rules out?** Shelve `TD23916`, which no
  missing bike fits. The next day, report that bike, leaving "Last seen on" at today, as the form
  offers. The row still reads "No missing bike fits", and a wreck that was shelved with `TD2391` still
  reads "This is bike 4567". The date only shows as the cause once the wreck is on the bench.
- **Should Restore's yes lapse when the register changes?** While its question is open, report a bike
  in another tab. The yes drops that bike without a word. It only lapses for a tagged wreck.
- **Should a frame number's letters narrow the batches?** After `TD` "At the start", the page says
  "18 of 18 batches", and goes on asking about welds that the three bikes left all share. It says that
  Dropped "Leaves 6 batches", though that leaves no bike.
- **Should notices keep clear of a form's buttons?** In a window 1,280 pixels wide, save one batch and
  open the next at once. The last notice covers Save and Cancel, and stays while the pointer is on it.
