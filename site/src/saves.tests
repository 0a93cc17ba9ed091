// Where the saves are kept, and moving those of the builds that kept them in `:local`.
import test_tabs { BrowserTab, css, open_blank_tab, open_tab }
import ./clerk { all_saved, fit_count, leave_room, press, restore, was_told, yard_rows }
import ./refused_changes { Change, attempt }
import ./rules/depots { day_number }

with test_tabs

// W1 is shelved and W2 was discarded. The wreck on the bench has the answer Diamond.
fn store_older_saves(tab: BrowserTab) {
  var records = Book(eelbrook)
  for _ in 0..2 {
    var work = copy records.bench
    work.give(:seen(:beam))
    expect records.catch_up(work)
    _ = records.shelve(day_number(200))
  }

  records.discard(copy records.wrecks[2])
  var work = copy records.bench
  work.give(:seen(:diamond))
  tab.store(:local, "fleet", json.encode(records))
  tab.store(:local, "case", json.encode(work))
  tab.store(:local, "tags", "2")
}

fn expect_older_saves(tab: BrowserTab) {
  expect yard_rows(tab) == ["W1 | Shelved | It could be any of 17 bikes"]
  tab.click("Identify")
  expect tab.texts(css(".note strong")) == ["Diamond"] and tab.count(css(".alert.danger")) == 0
}

test "an older build's saves open with their tags and bench, and are moved as they are" {
  tab = open_blank_tab()
  store_older_saves(tab)
  before = Map.of(tab.stored_keys(:local), key => (key, tab.stored(:local, key)))
  tab.visit("/")
  for key, text in before {
    expect tab.stored(:unsent, key) == text and tab.stored(:local, key) == forwarding_note
  }

  expect_older_saves(tab)
  tab.click("Shelve this wreck")
  expect was_told(tab, "shelved as W3.")
}

test "with no room to move an older build's saves, they open all the same, and move with the next change" {
  set_time_limit(120s)
  tab = open_blank_tab()
  store_older_saves(tab)
  tab.set_storage_full(true)
  tab.visit("/")
  before = all_saved(tab)
  expect_older_saves(tab)
  tab.click("Shelve this wreck")
  expect was_told(tab, "nothing has changed") and all_saved(tab) == before

  tab.set_storage_full(false)
  tab.click("Shelve this wreck")
  expect tab.stored_keys(:unsent) == ["case", "fleet", "tags"]
  tab.reload()
  expect yard_rows(tab).map(row => row[..2].text()) == ["W3", "W1"]
}

test "a wreck can be discarded from an older save that leaves no room at all" {
  set_time_limit(120s)
  tab = open_blank_tab()
  tab.visit("/")
  store_older_saves(tab)
  leave_room(tab, 190)
  tab.reload()
  expect tab.stored_keys(:unsent) == []
  press(tab, ["Yard", "Discard W1", "Discard it"])
  tab.reload()
  expect yard_rows(tab) == [] and tab.stored(:local, "fleet") == forwarding_note
}

test "an older save that's damaged stays locked, and its tags aren't given again after a restore" {
  set_time_limit(120s)
  tab = open_blank_tab()
  store_older_saves(tab)
  tab.store(:local, "fleet", `{"batches":[`)
  tab.set_storage_full(each(false, true))
  tab.visit("/?screen=register")
  expect tab.screen().contains("so this is the sample fleet")

  tab.set_storage_full(false)
  restore(tab, json.encode(eelbrook))
  press(tab, ["Identify", "Shelve this wreck"])
  expect was_told(tab, "shelved as W3.") and tab.stored(:local, "fleet.unread") == `{"batches":[`
}

test "an older build's bench that's damaged is clear, and the warning goes with the next answer" {
  tab = open_blank_tab()
  tab.store(:local, "fleet", json.encode(Book(eelbrook)))
  tab.store(:local, "case", `{"number":`)
  tab.visit("/")
  warning = "The saved answers couldn't be read, so the bench is clear."
  expect tab.is_visible(warning) and fit_count(tab) == "60 of 60 missing bikes"
  tab.click("Bowed")
  tab.reload()
  expect not tab.is_visible(warning)
  tab.click("Shelve this wreck")
  expect yard_rows(tab) == ["W1 | Shelved | It could be any of 22 bikes"]
}

test "what an older build writes afterward doesn't replace the saves that were moved" {
  tab = open_blank_tab()
  store_older_saves(tab)
  tab.visit("/")
  tab.store(:local, "fleet", json.encode(Book(eelbrook)))
  tab.reload()
  expect_older_saves(tab)
}

// test/killed_browser.py shows that `:unsent` does outlast one.
test "nothing that's done to the records, the yard or the bench is saved where a kill can lose it" {
  set_time_limit(240s)
  tab = open_tab("/")
  for change in [Change.new_bike, :deleted_bike, :new_batch, :edited_batch, :recovery] {
    attempt(tab, change)
    expect tab.stored_keys(:local) == []
  }

  for buttons in [
    "Can't tell, Shelve this wreck",
    "Yard, Put on the bench: W2, Can't tell, Dredge up a practice wreck",
    "Yard, Reopen W1, Reopen it",
    "Discard W2, Discard it",
  ] {
    press(tab, buttons.split_text(", ").list())
    expect tab.stored_keys(:local) == []
  }

  attempt(tab, :backup)
  expect tab.stored_keys(:local) == [] and tab.stored_keys(:unsent) == ["case", "fleet", "tags"]
}
