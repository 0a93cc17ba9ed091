// What's left after the page has refused a change, for want of room or of records that it can read.
import json
import test_tabs { BrowserTab, css, open_tab }
import ./clerk {
  all_saved, back_up, close_case, enter, go_to, heading, identify_4567, leave_room, mark_recovered,
  press, read_scrap, rename, report, report_again, restore, saved_fleet, search, shelve,
  start_batch, was_told, yard_rows,
}
import ./rules/book { Book }
import ./rules/cases { Case }
import ./rules/depots { day_number }
import ./rules/eelbrook { eelbrook }
import ./rules/fleet { Batch, Bike, Fleet }

with test_tabs

// Every way to change the records.
pub type Change =
  | new_bike
  | edited_bike
  | deleted_bike
  | new_batch
  | edited_batch
  | deleted_batch
  | recovery
  | backup

// The sample fleet, and a batch that can be deleted.
fn depot_records() -> Fleet {
  Fleet.of(eelbrook.batches + [Batch { ..eelbrook.batches[0], code: "ZZ" }], eelbrook.bikes)
}

fn open_depot() -> BrowserTab {
  tab = open_tab("/")
  tab.store(:unsent, "fleet", json.encode(depot_records()))
  tab
}

pub fn attempt(tab: BrowserTab, change: Change) {
  go_to(tab, match change {
    :new_batch | :edited_batch | :deleted_batch => "Batches"
    :recovery => "Identify"
    else => "Missing bikes"
  })

  match change {
    :new_bike => report(tab, "77", "00123")
    :edited_bike => {
      tab.click("Edit bike 1618")
      tab.type("Five frame digits", "00123")
      tab.click("Save")
    }
    :deleted_bike => press(tab, ["Edit bike 1618", "Delete", "Delete it"])
    :new_batch => {
      start_batch(tab, "MA")
      tab.click("Save")
    }
    :edited_batch => press(tab, ["Edit batch HA", "Double bar", "Save"])
    :deleted_batch => press(tab, ["Edit batch ZZ", "Delete", "Delete it"])
    :recovery => {
      identify_4567(tab)
      mark_recovered(tab)
    }
    :backup => restore(tab, json.encode(Fleet.of(eelbrook.batches, [])))
  }
}

fn is_made(change: Change, records: Fleet) -> Bool {
  match change {
    :new_bike | :edited_bike => records.bikes.any(bike => bike.serial == "00123")
    :deleted_bike | :backup => records.bikes.all(bike => bike.plate != 1618)
    :new_batch => records.batches.any(batch => batch.code == "MA")
    :edited_batch => records.batches[0].built.has(:double_bar)
    :deleted_batch => records.batches.all(batch => batch.code != "ZZ")
    :recovery => records.missing().all(bike => bike.plate != 4567)
  }
}

// The records that the tab goes by, whether or not they're saved.
fn shown_fleet(tab: BrowserTab) -> Fleet { json.decode<Fleet>(back_up(tab)) }

fn expect_refusal(tab: BrowserTab, words: Str) {
  expect was_told(tab, words)
  for success in ["is in the register", "is in the key", "is marked as recovered"] {
    expect not tab.screen().contains(success)
  }
}

// Changes to the records, with the storage full.

test "a report that can't be saved stays in its form, and can be sent again" {
  tab = open_tab("/?screen=register")
  tab.set_storage_full(true)
  report(tab, "77", "00123")
  expect not tab.screen().contains("Bike 77 is in the register.")
  expect tab.value("Five frame digits") == "00123"

  tab.set_storage_full(false)
  tab.click("Save")
  expect tab.screen().contains("Bike 77 is in the register.")
  expect saved_fleet(tab).bikes.size == 61
}

test "a recovery that can't be saved doesn't erase another tab's report" {
  (tab, other) = (open_tab("/"), open_tab("/?screen=register"))
  identify_4567(tab)
  tab.set_storage_full(true)
  mark_recovered(tab)
  tab.set_storage_full(false)
  report(other, "77", "00123")
  mark_recovered(tab)
  expect saved_fleet(tab).bikes.size == 61
}

test "any change that can't be saved is refused, and can be made once there's room" {
  set_time_limit(120s)
  change = Change.all[each(0..Change.all.size)]
  tab = open_depot()
  tab.set_storage_full(true)
  attempt(tab, change)
  expect_refusal(tab, "couldn't be saved")
  expect shown_fleet(tab) == depot_records()

  tab.set_storage_full(false)
  attempt(tab, change)
  expect is_made(change, saved_fleet(tab)) and shown_fleet(tab) == saved_fleet(tab)
}

test "trying any change again keeps what another tab has saved since, unless it replaces everything" {
  set_time_limit(120s)
  change = Change.all[each(0..Change.all.size)]
  (tab, other) = (open_depot(), open_tab("/?screen=register"))
  tab.set_storage_full(true)
  attempt(tab, change)
  tab.set_storage_full(false)
  report(other, "78", "00124")

  attempt(tab, change)
  expect is_made(change, saved_fleet(tab))
  expect saved_fleet(tab).bikes.any(bike => bike.plate == 78) == (change != :backup)
}

// The yard's actions, with the storage full.

// Each is tried where W1 is closed, W2 is shelved, and the wreck on the bench fits one bike.
type YardAction = shelving | fetching | closing | reopening | discarding | practice | missing_again

fn act_in_yard(tab: BrowserTab, action: YardAction) {
  match action {
    :shelving => press(tab, ["Identify", "Shelve this wreck"])
    :fetching => press(tab, ["Yard", "Put on the bench: W2"])
    :closing => {
      press(tab, ["Identify", "Finding"])
      mark_recovered(tab)
    }
    :reopening => press(tab, ["Yard", "Reopen W1", "Reopen it"])
    :discarding => press(tab, ["Yard", "Discard W2", "Discard it"])
    :practice => press(tab, ["Identify", "Dredge up a practice wreck"])
    :missing_again => report_again(tab, 4567, "2027-03-01")
  }
}

// The bench, the Yard and the missing list, as a tab shows them.
fn everything_shown(tab: BrowserTab) -> List<Text> {
  go_to(tab, "Identify")
  tab.click("Frame number")
  bench = tab.texts(css(".toolbar p, .scraps li, .lineup")) + [tab.value("Characters you can read")]
  bench + yard_rows(tab) + [json.encode(shown_fleet(tab))]
}

test "with the storage full, each of the yard's actions is refused whole, and works once there's room" {
  set_time_limit(240s)
  tab = open_tab("/")
  identify_4567(tab)
  mark_recovered(tab)
  press(tab, ["Bowed", "Shelve this wreck"])
  read_scrap(tab, "23934")
  action = YardAction.all[each(0..YardAction.all.size)]
  if action is :shelving | :fetching { tab.type("Characters you can read", "TD") }
  if action == :practice {
    press(tab, ["Shelve this wreck", "Yard", "Put on the bench: W3"])
  }

  tab.reload()
  before = everything_shown(tab)

  tab.set_storage_full(true)
  act_in_yard(tab, action)
  expect_refusal(tab, "couldn't be saved, so nothing has changed")
  expect everything_shown(tab) == before
  tab.reload()
  expect everything_shown(tab) == before

  tab.set_storage_full(false)
  act_in_yard(tab, action)
  expect everything_shown(tab) != before
}

test "storage that's really full refuses to reopen a case, but lets a wreck be discarded" {
  set_time_limit(120s)
  tab = open_tab("/")
  identify_4567(tab)
  mark_recovered(tab)
  press(tab, ["Bowed", "Shelve this wreck"])
  leave_room(tab, 500)
  press(tab, ["Yard", "Reopen W1", "Reopen it"])
  expect was_told(tab, "couldn't be saved")
  press(tab, ["Discard W2", "Discard it"])
  expect yard_rows(tab) == ["W1 | Closed | Bike 4567, recovered on Mar 1, 2027"]
}

// Following the other tabs afterward.

test "a tab whose first report was refused still hears of another tab's" {
  set_time_limit(120s)
  (tab, other) = (open_tab("/?screen=register"), open_tab("/?screen=register"))
  tab.set_storage_full(true)
  report(tab, "77", "00123")
  expect was_told(tab, "nothing has changed")
  tab.click("Cancel")
  tab.set_storage_full(false)
  report(other, "7002", "23916", batch: "TD: Tollgate Mule")

  expect tab.is_visible("61 missing, 0 recovered")
  expect search(tab, "7002") == ["7002"] and search(tab, "HD00123") == []
  enter(tab, "TD2391")
  expect heading(tab) == "It could be any of 2 bikes"
}

// Another tab changes the records, the yard, and then the work on a tagged wreck.
fn expect_to_follow(tab: BrowserTab, other: BrowserTab) {
  go_to(tab, "Yard")
  go_to(other, "Missing bikes")
  report(other, "7002", "23916", batch: "TD: Tollgate Mule")
  other.click("Identify")
  read_scrap(other, "TD2391")
  press(other, ["Shelve this wreck", "Yard", "Put on the bench: W1"])
  read_scrap(other, "00000")
  expect yard_rows(tab) == yard_rows(other)
  expect yard_rows(tab).has("W1 | On the bench | No missing bike fits")
  expect shown_fleet(tab) == saved_fleet(other)
}

test "whatever change a tab had refused, it goes on following the records and the yard" {
  set_time_limit(120s)
  change = Change.all[each(0..Change.all.size)]

  // Nothing has been saved yet, or else only by an older build.
  has_older_save = each(false, true)
  if change == :deleted_batch and not has_older_save { return }
  (tab, other) = (if has_older_save { open_depot() } else { open_tab("/") }, open_tab("/"))
  if change == :recovery { identify_4567(tab) }
  before = all_saved(tab)
  tab.set_storage_full(true)
  attempt(tab, change)
  expect_refusal(tab, "nothing has changed")
  expect all_saved(tab) == before
  tab.set_storage_full(false)
  expect_to_follow(tab, other)
}

test "a tab that had a yard action refused, before any work was saved at the bench, goes on following" {
  set_time_limit(120s)
  (tab, other) = (open_tab("/?screen=yard"), open_tab("/"))
  var records = Book(eelbrook), work = Case()
  work.set_found_at("Weir")
  expect records.catch_up(work) and records.shelve(day_number(400)) == 1
  tab.store(:unsent, "fleet", json.encode(records))
  before = all_saved(tab)
  tab.set_storage_full(true)
  match each(0..3) {
    0 => tab.click("Put on the bench: W1")
    1 => press(tab, ["Discard W1", "Discard it"])
    else => rename(tab, "Weir", "Weir Pool")
  }

  expect_refusal(tab, "nothing has changed")
  expect all_saved(tab) == before
  tab.set_storage_full(false)
  expect_to_follow(tab, other)
}

// Records that can't be read, and restoring over them.

// The sample, with 361 bikes.
fn large_fleet() -> Fleet {
  more =
    List.filled_by(301, i => Bike { ..eelbrook.bikes[0], plate: 9000 + i, serial: "{10000 + i}" })

  Fleet.of(eelbrook.batches, eelbrook.bikes + more)
}

fn cut_the_save(tab: BrowserTab, count: Int) {
  text = tab.stored(:unsent, "fleet") else panic("nothing has been saved")
  tab.store(:unsent, "fleet", text[..text.size - count])
}

fn is_warned(tab: BrowserTab) -> Bool { tab.screen().contains("so this is the sample fleet") }

test "only a backup that's saved replaces records that can't be read" {
  set_time_limit(120s)
  (change, is_full) = (Change.all[each(0..Change.all.size)], each(false, true))
  if change == :deleted_batch { return }  // Every batch of the sample fleet has bikes.
  tab = open_tab("/")
  tab.store(:unsent, "fleet", `{"batches":[`)
  tab.set_storage_full(is_full)
  attempt(tab, change)

  is_replaced = change == :backup and not is_full
  expect is_warned(tab) == not is_replaced
  if is_replaced {
    expect is_made(change, saved_fleet(tab))
  } else {
    expect tab.stored(:unsent, "fleet") == `{"batches":[`
    expect_refusal(tab, if change == :backup { "couldn't be saved" } else { "restore a backup" })
  }
}

test "a restore that's refused leaves a damaged save locked, until there's room for it" {
  set_time_limit(120s)
  tab = open_tab("/")
  for scrap in ["TD239", "KA3197"] { shelve(tab, scrap) }
  cut_the_save(tab, 5)
  leave_room(tab, 25_000)
  tab.reload()
  restore(tab, json.encode(large_fleet()))
  expect was_told(tab, "nothing has changed") and is_warned(tab)
  tab.reload()
  expect is_warned(tab)

  close_case(tab, "TD23915")
  expect was_told(tab, "The saved records couldn't be read, so restore a backup first.")

  tab.store(:local, "filler", none)
  restore(tab, json.encode(large_fleet()))
  expect not is_warned(tab) and tab.is_visible("361 missing, 0 recovered")
  press(tab, ["Identify", "Shelve this wreck"])
  expect was_told(tab, "shelved as W3.")
}

test "whatever was saved and however much room there is, a restore is made whole or not at all" {
  set_time_limit(120s)
  (tab, other) = (open_tab("/?screen=batches"), open_tab("/?screen=register"))
  sample = json.encode(eelbrook)
  (saved, is_damaged) =
    each((sample[..20].text(), true), (sample[..sample.size - 5].text(), true), (sample, false))
  backup = if each(false, true) { large_fleet() } else { eelbrook }
  room = each(2000, 25_000, 100_000)
  tab.store(:unsent, "fleet", saved)
  leave_room(tab, room)
  before = all_saved(tab)
  restore(tab, json.encode(backup))

  is_refused = was_told(tab, "nothing has changed")
  if is_refused {
    expect room < 100_000 and all_saved(tab) == before
  } else {
    expect saved_fleet(tab) == backup
  }

  count = if is_refused { 60 } else { backup.bikes.size }
  for either in [tab, other] {
    expect is_warned(either) == (is_damaged and is_refused)
    expect either.is_visible("{count} missing, 0 recovered")
  }
}
