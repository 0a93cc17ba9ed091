// What's left after the page has refused to save something.
import json
import test_tabs { BrowserTab, css, open_tab }
import ./clerk {
  all_saved, close_case, enter, heading, leave_room, press, report, restore, saved_fleet, search,
  shelve, was_told,
}
import ./rules/eelbrook { eelbrook }
import ./rules/fleet { Bike, Fleet }

with test_tabs

// The sample, with 361 bikes.
fn large_fleet() -> Fleet {
  more =
    List.filled_by(301, i => Bike { ..eelbrook.bikes[0], plate: 9000 + i, serial: "{10000 + i}" })

  Fleet.of(eelbrook.batches, eelbrook.bikes + more)
}

fn cut_the_save(tab: BrowserTab, count: Int) {
  text = tab.stored(:unsent, "fleet") else panic("nothing has been saved")
  tab.store(:unsent, "fleet", text[..text.size - count])
}

fn is_warned(tab: BrowserTab) -> Bool { tab.screen().contains("so this is the sample fleet") }

test "a restore that's refused leaves a damaged save locked, until there's room for it" {
  set_time_limit(120s)
  tab = open_tab("/")
  for scrap in ["TD239", "KA3197"] { shelve(tab, scrap) }
  cut_the_save(tab, 5)
  leave_room(tab, 25_000)
  tab.reload()
  restore(tab, json.encode(large_fleet()))
  expect was_told(tab, "nothing has changed") and is_warned(tab)
  tab.reload()
  expect is_warned(tab)

  close_case(tab, "TD23915")
  expect was_told(tab, "The saved records couldn't be read, so restore a backup first.")

  tab.store(:local, "filler", none)
  restore(tab, json.encode(large_fleet()))
  expect not is_warned(tab) and tab.is_visible("361 missing, 0 recovered")
  press(tab, ["Identify", "Shelve this wreck"])
  expect was_told(tab, "shelved as W3.")
}

test "whatever was saved and however much room there is, a restore is made whole or not at all" {
  set_time_limit(120s)
  (tab, other) = (open_tab("/?screen=batches"), open_tab("/?screen=register"))
  sample = json.encode(eelbrook)
  (saved, is_damaged) =
    each((sample[..20].text(), true), (sample[..sample.size - 5].text(), true), (sample, false))
  backup = if each(false, true) { large_fleet() } else { eelbrook }
  room = each(2000, 25_000, 100_000)
  tab.store(:unsent, "fleet", saved)
  leave_room(tab, room)
  before = all_saved(tab)
  restore(tab, json.encode(backup))

  is_refused = was_told(tab, "nothing has changed")
  if is_refused {
    expect room < 100_000 and all_saved(tab) == before
  } else {
    expect saved_fleet(tab) == backup
  }

  count = if is_refused { 60 } else { backup.bikes.size }
  for either in [tab, other] {
    expect is_warned(either) == (is_damaged and is_refused)
    expect either.is_visible("{count} missing, 0 recovered")
  }
}

test "a tab whose first report was refused still hears of another tab's" {
  set_time_limit(120s)
  (tab, other) = (open_tab("/?screen=register"), open_tab("/?screen=register"))
  tab.set_storage_full(true)
  report(tab, "77", "00123")
  expect was_told(tab, "nothing has changed")
  tab.click("Cancel")
  tab.set_storage_full(false)
  report(other, "7002", "23916", batch: "TD: Tollgate Mule")

  expect tab.is_visible("61 missing, 0 recovered")
  expect search(tab, "7002") == ["7002"] and search(tab, "HD00123") == []
  enter(tab, "TD2391")
  expect heading(tab) == "It could be any of 2 bikes"
}
