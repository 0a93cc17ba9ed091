# Which bike was this?

A key that helps a bike-share depot work out which missing bike a stripped or resprayed wreck used
to be. It runs in the browser with no server, and starts with the invented fleet of Eelbrook City
Bikes: 18 production batches and 60 missing bikes.

It's written in Stet, whose pages are experimental. It has only been tried in Chromium.

    stet run --watch    # serves the page, and prints its address
    stet test           # runs the tests
    stet prove          # proves the claims
    stet release        # writes the site to site/dist

## Using it

1. **Questions.** Pick the drawing that matches the wreck, or "Can't tell". The keys are 1, 2, 3
   and ?. Click an earlier answer to change it.
2. **Frame number.** Add each scrap that you can read. `4?7` has an unreadable character in the
   middle, and `3/8` is one character that may be either.
3. **Finding.** Print it. If it names a bike, you can take that off the missing list.

With no wreck to hand, **dredge up a practice wreck**. It's one of the missing bikes, resprayed and
muddy, with swapped parts and a rusted number. The finding tells you if you've misread it.

**Batches** and **Missing bikes** are where you add and correct records. Everything is kept in this
browser alone, so use **Back up** to keep a copy of the records or to move them.

## The rules that it keeps

These are proved for any fleet and any answers, in site/src/rules. Start with promises.stet.

- An answer about a saddle, a basket or a lock leaves the same batches and bikes fitting. The list
  of candidates has exactly those bikes, in some order.
- "Can't tell" rules out no batch and no bike, even when it replaces another answer.
- Changing an answer deletes no other, and each still counts unless it's a follow-up to the choice
  that was withdrawn, as "Rack legs" is to "Flat rack".
- The verdict names a bike when exactly one fits, and only then. If several fit, it has them all.
- If the wreck is on the missing list, and the clerk's welds and scraps agree with its records, it's
  never ruled out and no other bike is named.
- No candidate is a recovered bike, or one that a weld or a scrap contradicts.
- No two batches share their letters, no two bikes share a plate or a frame number, and every bike
  has a batch.

These are only tested:

- That the next question is the weld that tells the most pairs of remaining batches apart. Taking
  the highest score is proved, but the score and the list of questions that it's given aren't.
- Turning what's typed into a scrap, and the order that hints put the candidates in.
- A finding's reasons and doubts, and that each practice wreck can be solved.
- Everything on the screen or on paper, the forms, saving and backups.

## Where the brief was silent

- A follow-up whose premise is changed, even to "Can't tell", is set aside. It stays in sight, and
  counts again if the premise comes back.
- Bolt-ons are asked about once no weld can split the batches, and only if they'd reorder the bikes.
- Neither a frame number nor a weld outweighs the other. If they disagree, nothing fits, and the
  finding says what to check again.
- A frame number is two letters and five digits. O and I are read as 0 and 1. Scraps may overlap.
- A finding goes by elimination among the bikes that were reported missing, and says so. It isn't
  kept once the bench is cleared, so print it first.

## The code

site/src/rules has the rules, with no vars or views. drawing/ builds every picture from one set of
parts. bench/ is the screen that identifies a wreck, and records/ has the other two.

The page uses Stet's look, icons, tabs, dialog, toasts, tooltips, shortcuts, uploads, data_table and
zoomable. It leaves out the combobox, since a plain select is quicker for a few dozen batches.
