// A yard of 600 wrecks and 1,000 bikes. `stet profile` on this file times each step in Chromium.
import json
import test_tabs { open_tab, role }
import ../clerk { rename, search, was_told }
import ../rules/book { Book }
import ../rules/depots { day_number }
import ../rules/eelbrook { eelbrook }
import ../rules/fleet { Bike, Fleet }
import ../rules/scraps

test "the search reaches every page of a large yard" with test_tabs {
  set_time_limit(240s)
  tab = open_tab("/?screen=batches")
  tab.store(:unsent, "fleet", json.encode(large_book()))
  tab.click(role(:link, "Yard"))
  expect tab.is_visible("1–25 of 600")
  expect search(tab, "5001") == ["W1"] and search(tab, "5002") == ["W2"]
  expect search(tab, "5003") == []
  expect search(tab, "recovered").first() == "W598" and tab.is_visible("1–25 of 200")
  tab.click("Next page")
  expect search(tab, "5599") == ["W599"]
}

test "renaming a place reaches every page of a large yard" with test_tabs {
  set_time_limit(240s)
  tab = open_tab("/?screen=batches")
  tab.store(:unsent, "fleet", json.encode(large_book()))
  tab.click(role(:link, "Yard"))
  rename(tab, "Wier", "Weir")
  expect was_told(tab, "Renamed the place for 300 wrecks.")
  expect search(tab, "wier") == []
  expect search(tab, "weir").first() == "W599" and tab.is_visible("1–25 of 300")
}

// W1 is bike 5001, and so on. The wrecks take turns at being closed, named and unsettled.
fn large_book() -> Book {
  bikes = List.filled_by(1000, i => Bike {
    plate: 5001 + i,
    batch: eelbrook.batches[i % eelbrook.batches.size].code,
    serial: "{10000 + 89 * i}",
    lost_on: day_number(0),
    last_dock: "Lido",
  })

  var records = Book(Fleet.of(eelbrook.batches, bikes))
  for i, bike in bikes[..600] {
    var work = copy records.bench
    for part in records.fleet.parts_of(bike) { work.give(:seen(part)) }
    if i % 3 < 2 { work.add_scrap(scraps.parse(bike.serial, :end)) }
    work.set_found_at(if i % 2 == 0 { "Wier" } else { "Lock {i}" })
    expect records.catch_up(work)
    _ = if i % 3 == 0 { records.close(bike, day_number(1)) } else { records.shelve(day_number(1)) }
  }

  records
}
