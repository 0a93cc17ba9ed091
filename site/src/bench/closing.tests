import json
import test_tabs { BrowserTab, css, open_tab }
import ../clerk {
  enter, fit_count, heading, identify_4567, mark_recovered, mistyped_fleet, press, read_scrap,
  report, saved_fleet, see, was_told, yard_rows,
}

with test_tabs

test "a recovered bike leaves the missing list, and can't be named twice" {
  tab = open_tab("/")
  identify_4567(tab)
  mark_recovered(tab)
  tab.reload()
  expect tab.texts(css(".lineup h3")) == ["18 of 18 batches", "59 of 59 missing bikes"]
  recovered =
    saved_fleet(tab).bikes.filter_map(bike => some("{bike.plate} on {try bike.recovered_on}"))
  expect recovered == ["4567 on 2027-03-01"]
  identify_4567(tab)
  expect heading(tab) == "No missing bike fits" and not tab.is_visible("Mark as recovered")
}

test "every count leaves out a recovered bike" {
  tab = open_tab("/")
  identify_4567(tab)
  mark_recovered(tab)
  see(tab, [:beam, :rack])
  tab.click("Finding")
  expect tab.is_visible("Firm evidence, against 59 missing bikes")
  expect tab.texts(css(".reasons small")) == ["rules out 43, leaving 16", "rules out 12, leaving 4"]
  expect heading(tab) == "It could be any of 4 bikes"
  read_scrap(tab, "TD")
  expect tab.texts(css(".scraps small")) == ["By itself, fits 2 missing bikes"]
  tab.click("Batches")
  expect tab.texts(css(".gallery small"))[16] == "2025 · 2 missing"
  tab.click("Missing bikes")
  expect tab.texts(css(`tr:has([aria-label="Edit bike 4567"]) .badge`)) == ["Recovered"]
}

test "nothing is marked if the finding changes while the question is open" {
  (tab, other) = (open_tab("/"), open_tab("/"))
  identify_4567(tab)
  tab.click("Mark as recovered")
  see(other, [:diamond])
  tab.click("Take it off")
  expect tab.texts(css(".lineup h3")) == ["7 of 18 batches", "0 of 60 missing bikes"]
}

test "the finding stays if the recovery can't be saved" {
  tab = open_tab("/")
  identify_4567(tab)
  tab.set_storage_full(true)
  mark_recovered(tab)
  expect heading(tab) == "This is bike 4567" and tab.screen().contains("couldn't be saved")
  tab.reload()
  tab.click("Finding")
  expect heading(tab) == "This is bike 4567"
}

test "a new wreck asks first, and keeps only the examiner's name" {
  tab = open_tab("/")
  identify_4567(tab)
  tab.type("Found at", "Lido")
  tab.type("Examined by", "Ida")
  tab.click("New wreck")
  tab.click("Cancel")
  expect heading(tab) == "This is bike 4567"

  tab.click("Frame number")
  tab.type("Characters you can read", "TD")
  tab.click("New wreck")
  tab.click("Clear it")
  tab.click("Frame number")
  tab.click("See the finding")
  expect heading(tab) == "It could be any of 60 bikes"
  expect tab.value("Found at") == "" and tab.value("Examined by") == "Ida"
}

test "a yes that was left waiting doesn't clear the next wreck" {
  (tab, other) = (open_tab("/"), open_tab("/"))
  see(tab, [:beam])
  tab.click("New wreck")
  other.click("New wreck")
  other.click("Clear it")
  see(other, [:diamond, :rack])
  tab.click("Clear it")
  expect other.texts(css(".note strong")) == ["Diamond", "Flat rack"]
}

test "no way of finishing with a wreck goes ahead if its case has changed since the question" {
  set_time_limit(120s)
  (button, yes) = each(
    ("New wreck", "Clear it"),
    ("Dredge up a practice wreck", "Clear it"),
    ("Mark as recovered", "Take it off"),
  )
  (tab, other) = (open_tab("/"), open_tab("/"))
  identify_4567(tab)
  tab.click(button)

  // Each of these leaves the same bike named.
  match each(0..4) {
    0 => see(other, [:beam])
    1 => read_scrap(other, "TD")
    2 => {
      other.click("Finding")
      other.type("Found at", "Lido")
    }
    else => {
      other.click("Dredge up a practice wreck")
      other.click("Clear it")
      identify_4567(other)
    }
  }

  case = tab.stored(:unsent, "case")
  tab.click(yes)
  expect tab.stored(:unsent, "case") == case and tab.stored(:unsent, "fleet") is none
  expect tab.screen().contains("changed in another tab")
}

test "nothing is marked if another bike that fits is reported while the question is open" {
  (tab, other) = (open_tab("/"), open_tab("/?screen=register"))
  identify_4567(tab)
  tab.click("Mark as recovered")
  report(other, "77", "23915")
  tab.click("Take it off")
  expect was_told(tab, "The finding changed in another tab, so nothing was marked.")
  expect heading(tab) == "It could be any of 2 bikes"
  tab.click("Shelve this wreck")
  expect was_told(tab, "shelved as W1.")
}

test "where a wreck was found isn't thrown away without asking" {
  tab = open_tab("/")
  tab.click("Finding")
  tab.type("Found at", "Lido")
  tab.click("Dredge up a practice wreck")
  expect tab.is_visible("Clear the bench?")
}

test "whatever has been entered about a wreck, clearing the bench asks first" {
  tab = open_tab("/")
  match each(0..4) {
    0 => tab.click("Can't tell")
    1 => read_scrap(tab, "15")
    2 => {
      tab.click("Frame number")
      tab.type("Characters you can read", "15")
    }
    else => {
      tab.click("Finding")
      tab.type("Found at", "Lido")
    }
  }

  tab.click(each("New wreck", "Dredge up a practice wreck"))
  expect tab.is_visible("Clear the bench?")
}

test "a bike isn't marked as recovered before the day that it was last seen" {
  tab = open_tab("/")
  tab.store(:unsent, "fleet", json.encode(mistyped_fleet()))
  identify_4567(tab)
  mark_recovered(tab)
  expect saved_fleet(tab).missing().size == 60
  expect heading(tab) == "This is bike 4567"
    and was_told(
      tab,
      "A bike can't be recovered before it was last seen. Check the dates in its record.",
    )
}

test "shelving announces a new tag, and clears the bench in every tab without asking" {
  set_time_limit(120s)
  (tab, other) = (open_tab("/"), open_tab("/"))
  for number in 1..=2 {
    expect tab.is_disabled("Shelve this wreck")
    see(other, [:beam])
    tab.click("Shelve this wreck")
    expect was_told(tab, "shelved as W{number}.") and fit_count(other) == "60 of 60 missing bikes"
    tab.reload()
  }

  tab.click("Dredge up a practice wreck")
  see(tab, [:beam])
  expect tab.is_disabled("Shelve this wreck")
}

test "a mistyped scrap is explained, and keeps its wreck on the bench" {
  tab = open_tab("/")
  tab.click("Frame number")
  tab.type("Characters you can read", "3/")
  press(tab, ["Questions", "Shelve this wreck"])
  expect tab.screen().contains("A slash goes between") and tab.stored(:unsent, "fleet") is none
  expect tab.value("Characters you can read") == "3/"
}

test "a shelved wreck is off the bench, even if only the book's save went through" {
  tab = open_tab("/")
  see(tab, [:beam])
  work = tab.stored(:unsent, "case")
  tab.click("Shelve this wreck")
  tab.store(:unsent, "case", work)
  tab.reload()
  see(tab, [:rack])
  expect tab.texts(css(".note strong")) == ["Flat rack"]
}

test "an answer that couldn't be saved is shelved once there's room, but never over another tab's" {
  (tab, other) = (open_tab("/"), open_tab("/"))
  tab.set_storage_full(true)
  see(tab, [:beam])
  tab.set_storage_full(false)
  has_rival = each(false, true)
  if has_rival { see(other, [:rack]) }
  tab.click("Shelve this wreck")
  expect was_told(tab, if has_rival { "couldn't be saved" } else { "shelved as W1" })
  expect other.is_visible("Change Carrier: Flat rack") == has_rival
}

test "a tab that hasn't heard of the next wreck doesn't answer for it, or shelve it" {
  tab = open_tab("/")
  see(tab, [:beam])
  next = `{"number":2,"found_at":"Lido"}`
  tab.store(:unsent, "case", next, is_heard: false)
  tab.click(each("Can't tell", "Shelve this wreck"))
  tab.reload()
  expect tab.count(css(".note")) == 0 and tab.stored(:unsent, "fleet") is none
  tab.click("Finding")
  expect tab.value("Found at") == "Lido"
}

// One tab has the finding for 3915 open while the other types a scrap, and doesn't add it.
fn close_with_typed(typed: Str) -> (BrowserTab, BrowserTab) {
  (tab, other) = (open_tab("/"), open_tab("/"))
  read_scrap(tab, "3915")
  tab.click("See the finding")
  other.click("Frame number")
  other.type("Characters you can read", typed)
  mark_recovered(tab)
  (tab, other)
}

test "a case isn't closed on a bike that its typed scrap rules out" {
  (tab, other) = close_with_typed("HB")
  expect yard_rows(tab) == [] and was_told(tab, "doesn't fit the scrap that's typed")
  expect fit_count(other) == "1 of 60 missing bikes"
  other.click("See the finding")
  expect heading(other) == "No missing bike fits"
  other.click("Shelve this wreck")
  expect was_told(other, "shelved as W1.")
}

test "a case isn't closed while its typed scrap has a mistake, which is shown" {
  (tab, _) = close_with_typed("TD!!")
  expect tab.count(css("#work [role=alert]")) == 1 and was_told(tab, "can't be shelved or closed")
  expect tab.value("Characters you can read") == "TD!!"
  expect fit_count(tab) == "1 of 60 missing bikes" and yard_rows(tab) == []
}

test "a typed scrap that fits is among the kept finding's reasons" {
  (tab, other) = close_with_typed("TD")
  expect yard_rows(tab) == ["W1 | Closed | Bike 4567, recovered on Mar 1, 2027"]
  tab.click("Read the finding: W1")
  expect tab.texts(css(".reasons li")) == [
    "Frame number contains 3 9 1 5 rules out 59, leaving 1",
    "Frame number contains T D rules out 0, leaving 1",
  ]
  expect other.value("Characters you can read") == ""
}

test "closing goes by where in the number the typed scrap is said to be" {
  (tab, other) = (open_tab("/"), open_tab("/"))
  enter(tab, "3915")
  other.click("Frame number")
  other.type("Characters you can read", "239")
  other.click("At the start")
  mark_recovered(tab)
  expect was_told(
    tab,
    "That bike doesn't fit the scrap that's typed under Frame number, so the case wasn't closed.",
  )

  other.click("Can't tell where")
  mark_recovered(tab)
  expect yard_rows(tab) == ["W1 | Closed | Bike 4567, recovered on Mar 1, 2027"]
  tab.click("Read the finding: W1")
  expect tab.texts(css(".reasons li")) == [
    "Frame number contains 3 9 1 5 rules out 59, leaving 1",
    "Frame number contains 2 3 9 rules out 0, leaving 1",
  ]
}
