import test_tabs { BrowserTab, css, open_tab, role, wait }
import ../clerk {
  fit_count, identify_4567, mark_recovered, press, read_scrap, report, saved_fleet, see, was_told,
  yard_rows,
}

with test_tabs

test "a wreck comes back as it was left, and the one on the bench is shelved for it" {
  tab = open_tab("/")
  see(tab, [:diamond, :level_bar])
  press(tab, ["Change Frame: Diamond", "Single beam", "Seat stays", "Can't tell", "Frame number"])
  tab.type("Characters you can read", "27")
  tab.click("Shelve this wreck")
  see(tab, [:twin_loop])
  press(tab, ["Yard", "Put on the bench: W1"])
  expect was_told(tab, "shelved as W2.")
  expect tab.texts(css(".note strong")) == ["Single beam", "Level bar", "Can't tell"]
  expect tab.texts(css(".set-aside strong")) == ["Level bar"]
  expect fit_count(tab) == "9 of 60 missing bikes"
  tab.click("Frame number")
  expect tab.is_visible("Remove contains 2 7") and tab.value("Characters you can read") == ""
  expect yard_rows(tab) == [
    "W2 | Shelved | It could be any of 21 bikes",
    "W1 | On the bench | It could be any of 9 bikes",
  ]
  expect tab.is_visible("Discard W2") and not tab.is_visible("Discard W1")
}

test "each way of clearing the bench shelves a tagged wreck, with its new work and its first date" {
  set_time_limit(120s)
  tab = open_tab("/")
  see(tab, [:beam])
  press(tab, ["Shelve this wreck", "Yard", "Put on the bench: W1"])
  wait(24h)
  see(tab, [:rack])
  tab.click("Finding")
  tab.type("Examined by", "Ida")
  tab.click(each("Shelve this wreck", "New wreck", "Dredge up a practice wreck"))
  expect fit_count(tab) == "60 of 60 missing bikes"
  tab.click("Finding")
  tab.type("Examined by", "Max")
  expect yard_rows(tab) == ["W1 | Shelved | It could be any of 5 bikes"]
  press(tab, ["Put on the bench: W1", "Finding"])
  expect tab.texts(css(".finding header span"))[1..] == ["W1, tagged Mar 1, 2027", "Mar 2, 2027"]
  expect tab.value("Examined by") == "Ida" and yard_rows(tab).size == 1
}

test "the newest wreck is first, even past W9" {
  set_time_limit(120s)
  (tab, other) = (open_tab("/"), open_tab("/"))
  expect yard_rows(other) == []
  for _ in 0..11 { press(tab, ["Bowed", "Shelve this wreck"]) }
  expect yard_rows(other).map(row => row.cut(' ').0.text()) == List.filled_by(11, i => "W{11 - i}")
}

test "a wreck isn't discarded without a yes, or if it has been taken up since the question" {
  (tab, other) = (open_tab("/"), open_tab("/?screen=yard"))
  see(tab, [:beam])
  press(tab, ["Shelve this wreck", "Yard", "Discard W1", "Cancel", "Discard W1"])
  other.click("Put on the bench: W1")
  if each(false, true) { press(other, ["Bowed", "Shelve this wreck"]) }
  tab.click("Discard it")
  expect was_told(tab, "changed in another tab") and yard_rows(other).size == 1
}

test "a mistyped scrap on the bench keeps another wreck off it" {
  tab = open_tab("/")
  press(tab, ["Bowed", "Shelve this wreck", "Frame number"])
  tab.type("Characters you can read", "3/")
  press(tab, ["Yard", "Put on the bench: W1"])
  expect tab.value("Characters you can read") == "3/" and tab.screen().contains("A slash goes")
  expect yard_rows(tab).size == 1 and tab.is_visible("Put on the bench: W1")
}

test "if the work on a tagged wreck can't be read, it's as it was last shelved" {
  tab = open_tab("/")
  press(tab, ["Bowed", "Shelve this wreck", "Yard", "Put on the bench: W1"])
  tab.store(:unsent, "case", `{"number":`)
  tab.reload()
  expect tab.screen().contains("W1 is as it was last shelved")
  expect tab.texts(css(".note strong")) == ["Bowed"]
}

test "a kept finding is the one that was on the bench, whatever is done afterward" {
  set_time_limit(120s)
  tab = open_tab("/")
  tab.click("Can't tell")
  see(tab, [:beam, :rack, :ring_lock])
  read_scrap(tab, "915")
  tab.click("Finding")
  tab.type("Found at", "Lido")
  tab.type("Examined by", "Ida")
  parts = css(".headline, .particulars, .particulars mark, .finding section")
  stood = tab.texts(parts)
  mark_recovered(tab)
  expect was_told(tab, "W1 is closed")

  wait(24h)
  see(tab, [:diamond, :tray])
  read_scrap(tab, "2")
  press(tab, ["Batches", "Edit batch TD", "Ring lock", "Guard hoop", "Save", "Missing bikes"])
  press(tab, ["Edit bike 4874", "Delete", "Delete it"])
  expect yard_rows(tab) == ["W1 | Closed | Bike 4567, recovered on Mar 1, 2027"]
  tab.click("Read the finding: W1")
  tab.reload()
  tab.set_printing(true)
  expect tab.texts(parts) == stood and tab.count(css(".particulars [data-part=keypad_lock]")) == 1
  expect tab.texts(css(".signature p")) == ["Found at Lido", "Examined by Ida", "Signed"]
  expect tab.texts(css(".finding header span"))[1..] == ["W1, tagged Mar 1, 2027", "Mar 1, 2027"]
  expect not tab.is_visible("Print") and not tab.is_visible("Back to the Yard")
}

test "a closed case locks its bike's plate, frame number and recovery, and is named for it" {
  set_time_limit(120s)
  (field, text) = each(
    ("plate", "77"),
    ("batch", "TE: Tollgate Mule II"),
    ("serial", "00123"),
    ("recovered_on", "2027-02-01"),
    ("recovered_on", "2020-01-01"),
  )
  tab = open_tab("/")
  identify_4567(tab)
  mark_recovered(tab)
  press(tab, ["Missing bikes", "Edit bike 4567"])
  records = saved_fleet(tab)
  tab.type(css("[name={field}]"), text)
  tab.click("Save")
  expect was_told(tab, "Case W1 is closed on this bike") and saved_fleet(tab) == records
}

test "a closed case is to be checked again if a bike that fits is reported, and can be reopened" {
  tab = open_tab("/")
  identify_4567(tab)
  mark_recovered(tab)
  tab.click("Missing bikes")
  report(tab, "77", "23915")
  expect yard_rows(tab)[0].ends_with("Check again: bike 77 would fit too.")
  press(tab, ["Reopen W1", "Cancel", "Reopen W1", "Reopen it"])
  expect yard_rows(tab) == ["W1 | Shelved | It could be any of 2 bikes"]
  tab.visit("/?screen=yard&finding=1")
  expect tab.count(css(".finding")) == 0 and tab.is_visible("Discard W1")
}

test "a yes to reopening lapses if the case has been reopened since, even if it's closed again" {
  set_time_limit(120s)
  (tab, other) = (open_tab("/"), open_tab("/?screen=yard"))
  identify_4567(tab)
  mark_recovered(tab)
  press(tab, ["Yard", "Reopen W1"])
  press(other, ["Reopen W1", "Reopen it"])
  if each(false, true) {
    press(other, ["Put on the bench: W1", "Finding"])
    mark_recovered(other)
  }

  saved = tab.stored(:unsent, "fleet")
  tab.click("Reopen it")
  expect was_told(tab, "changed in another tab") and tab.stored(:unsent, "fleet") == saved
}

test "a wreck on the bench is a rival by its latest evidence" {
  tab = open_tab("/")
  identify_4567(tab)
  press(tab, ["Shelve this wreck", "Bowed", "Shelve this wreck", "Yard", "Put on the bench: W2"])
  identify_4567(tab)
  expect tab.texts(css(".rivals")) == ["The same bike is named by W1."]
  expect yard_rows(tab) == [
    "W2 | On the bench | This is bike 4567 The same bike is named by W1.",
    "W1 | Shelved | This is bike 4567 The same bike is named by W2.",
  ]
}
