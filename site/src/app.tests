import test_tabs { css, open_tab }
import ./clerk {
  fit_count, heading, identify_4567, mark_recovered, press, read_scrap, see, start_batch, was_told,
  yard_rows,
}

with test_tabs

test "the example in README.md runs as shown" {
  tab = open_tab("/")
  expect heading(tab) == "How do the seat stays reach the seat tube?"
  tab.click("Bowed")
  expect fit_count(tab) == "22 of 60 missing bikes" and heading(tab) == "What shape is the frame?"
  tab.click("Single beam")
  expect fit_count(tab) == "11 of 60 missing bikes" and heading(tab).contains("rear axle slot")
  tab.click("Closed hole")
  expect heading(tab) == "3 missing bikes still fit" and tab.is_visible("1 of 18 batches")

  tab.click("Read the frame number")
  tab.type("Characters you can read", "9?5")
  press(tab, ["Add scrap", "See the finding"])
  expect heading(tab) == "This is bike 4567" and tab.is_visible("Print")
  expect tab.texts(css(".reasons b")) == ["22", "11", "3", "1"]
  tab.type("Found at", "Lock Nine")
  mark_recovered(tab)
  expect was_told(tab, "Bike 4567 is marked as recovered, and W1 is closed.")
  expect fit_count(tab) == "59 of 59 missing bikes"

  expect yard_rows(tab) == ["W1 | Closed | Bike 4567, recovered on Mar 1, 2027"]
  tab.click("Read the finding: W1")
  expect tab.is_visible("This is bike 4567") and tab.is_visible("Print")
}

test "following the key from the first question names a bike" {
  tab = open_tab("/")
  press(tab, ["Bowed", "Twin loop", "Three ties"])
  for _ in 0..3 {
    expect tab.is_visible("Bolted on: only a hint")
    tab.click("Can't tell")
  }

  expect heading(tab) == "7 missing bikes still fit"
  tab.click("Read the frame number")
  tab.type("Characters you can read", "89")
  tab.click("At the end")
  tab.click("See the finding")
  expect heading(tab) == "This is bike 2305"
}

test "a depot with no records can start from nothing" {
  tab = open_tab("/")
  tab.store(:unsent, "fleet", `{"batches":[],"bikes":[]}`)
  tab.click("Dredge up a practice wreck")
  expect tab.screen().contains("nothing to dredge up")
  tab.click("Go to the finding")
  expect heading(tab) == "No missing bike fits"
  tab.click("Missing bikes")
  expect tab.is_visible("No bike has been reported missing.")

  tab.click("Batches")
  start_batch(tab, "AA")
  tab.click("Save")
  expect tab.texts(css(".gallery h3")) == ["Marsh Otter"]
}

test "the browser asks before leaving a record's form, if and only if it has unsaved entries" {
  set_time_limit(120s)
  (name, opener, field, entry) = each(
    ("register", "Report a bike", "Five frame digits", "00123"),
    ("register", "Edit bike 1618", "Lock", "Keypad box"),
    ("batches", "Add a batch", "Name", "Marsh Otter"),
    ("batches", "Edit batch HA", "Double bar", ""),
  )
  steps = each(0..3)
  tab = open_tab("/?screen={name}")
  tab.click(opener)
  if steps >= 1 {
    if entry.is_empty() { tab.click(field) } else { tab.type(field, entry) }
  }

  if steps == 2 {
    tab.click(if opener.starts_with("Edit") { "Save" } else { "Cancel" })
  }

  tab.reload()
  expect tab.browser_messages().has("Leave site?") == (steps == 1)
}

test "every screen fits a phone" {
  set_time_limit(120s)
  tab = open_tab("/")
  tab.resize(360, 740)
  see(tab, [:beam, :crate])
  read_scrap(tab, "T?2/73/89/01/75/6")
  tab.click("Finding")
  tab.type("Found at", "Under the second arch of Gasworks Bridge, on the towpath side")
  steps = ["Frame number", "Finding", "Questions", "Shelve this wreck"]
  for screen in steps[..] + ["Yard", "Missing bikes", "Batches"] {
    tab.click(screen)
    expect not tab.overflows_horizontally(css("html"))
  }
}

test "nothing that a person might press makes the page panic" {
  set_time_limit(120s)
  open_tab("/?screen={each("identify", "register", "batches")}").run_random_steps(60)
}

test "nothing in a yard that has a closed case and a shelved wreck makes the page panic" {
  set_time_limit(120s)
  tab = open_tab("/")
  identify_4567(tab)
  tab.type("Found at", "Lido")
  mark_recovered(tab)
  press(tab, ["Bowed", "Shelve this wreck", "Yard"])
  tab.run_random_steps(60)
}
