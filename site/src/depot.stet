// The fleet's records, as they're kept in this browser.
import storage
import time { Date }
import ./rules/eelbrook { eelbrook }
import ./rules/fleet { Batch, Bike, Fleet, Refusal }

live saved = storage.slot("fleet", eelbrook)

pub live fleet = @saved.value
pub live is_unreadable = @saved.is_unreadable

// A change is either saved or refused, so the page never goes by records that a reload would lose.
fn save(make_change: pure fn(edit Fleet) fails Refusal) {
  if @is_unreadable { fail Refusal.unreadable }
  before = @saved.change(records => {
    found = copy records
    make_change(edit records)
    found
  })

  undo_if_unsaved(before)
}

fn undo_if_unsaved(before: Fleet) {
  if not @saved.has_failed { return }

  // `set` would erase whatever another tab has saved since.
  @saved.change(records => records = copy before)
  fail Refusal.not_saved
}

pub fn recover(plate: Int, day: Date) { save(records => records.recover(plate, day)) }

// `original` is the record as the form found it, or none for a new one.
pub fn save_bike(bike: Bike, original: Bike?) {
  save(records => match original {
    some(before) => records.correct_bike(before, bike)
    none => records.report(bike)
  })
}

pub fn delete_bike(original: Bike) { save(records => records.delete_bike(original)) }

pub fn save_batch(batch: Batch, original: Batch?) {
  save(records => match original {
    some(before) => records.correct_batch(before, batch)
    none => records.add_batch(batch)
  })
}

pub fn delete_batch(original: Batch) { save(records => records.delete_batch(original)) }

pub fn restore(backup: Fleet) {
  before = copy @fleet

  // A slot only saves a changed value, and this one has the sample fleet while it can't be read.
  if @is_unreadable and backup == before { @saved.set(Fleet.of([], [])) }
  @saved.set(backup)
  undo_if_unsaved(before)
}
