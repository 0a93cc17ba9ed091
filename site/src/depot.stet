// The fleet's records, as they're kept in this browser.
import storage
import time { Date }
import ./rules/eelbrook { eelbrook }

live saved = storage.slot("fleet", eelbrook)

pub live fleet = @saved.value

// Returns false if it couldn't be saved. The bike then stays missing, so that its finding stands.
pub fn recover(plate: Int, day: Date) -> Bool {
  before = copy @fleet
  @saved.change(records => records.recover(plate, day))
  if not @saved.has_failed { return true }
  @saved.set(before)
  false
}
