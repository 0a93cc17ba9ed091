// The fleet's records, as they're kept in this browser.
import storage
import time { Date }
import ./rules/eelbrook { eelbrook }
import ./rules/fleet { Batch, Bike, Fleet }

live saved = storage.slot("fleet", eelbrook)

pub live fleet = @saved.value
pub live is_unreadable = @saved.is_unreadable

// Returns false if it couldn't be saved. The bike then stays missing, so that its finding stands.
pub fn recover(plate: Int, day: Date) -> Bool {
  before = copy @fleet
  @saved.change(records => records.recover(plate, day))
  if not @saved.has_failed { return true }
  @saved.set(before)
  false
}

// `original` is the record as the form found it, or none for a new one.
pub fn save_bike(bike: Bike, original: Bike?) {
  @saved.change(records => match original {
    some(before) => records.correct_bike(before, bike)
    none => records.report(bike)
  })
}

pub fn delete_bike(plate: Int) { @saved.change(records => records.delete_bike(plate)) }

pub fn save_batch(batch: Batch, original: Batch?) {
  @saved.change(records => match original {
    some(before) => records.correct_batch(before, batch)
    none => records.add_batch(batch)
  })
}

pub fn delete_batch(code: Str) { @saved.change(records => records.delete_batch(code)) }

pub fn restore(backup: Fleet) { @saved.set(backup) }
