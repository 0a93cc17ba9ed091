// Two days in the yard, with two Tollgate Mules whose frame numbers begin alike.
import test_tabs { BrowserTab, css, open_tab, role, wait }
import ../clerk {
  close_case, enter, faulty_fields, fit_count, heading, mark_recovered, press, read_scrap,
  report_again, saved_fleet, see, yard_rows,
}

with test_tabs

const w1_closed = "W1 | Closed | Bike 4574, recovered on Mar 1, 2027"

test "two wrecks are shelved, closed and reopened, and one of their bikes goes missing again" {
  set_time_limit(240s)
  tab = open_tab("/")
  shelve_an_unsettled_wreck(tab)
  settle_it_by_closing_another(tab)
  wait(24h)
  change_the_records(tab)
  reopen_for_a_third_wreck(tab)
  lose_the_bike_again(tab)
}

fn shelve_an_unsettled_wreck(tab: BrowserTab) {
  see(tab, [:beam])
  read_scrap(tab, "TD239")
  tab.click("Finding")
  tab.type("Found at", "Lock Nine")
  tab.click("Shelve this wreck")
  expect fit_count(tab) == "60 of 60 missing bikes"
  expect yard_rows(tab) == ["W1 | Shelved | It could be any of 2 bikes"]
  expect tab.texts(css("tbody td, tbody th"))[..3] == ["W1", "Mar 1, 2027", "Lock Nine"]
}

fn settle_it_by_closing_another(tab: BrowserTab) {
  close_case(tab, "TD23915")
  expect yard_rows(tab)
    == ["W2 | Closed | Bike 4567, recovered on Mar 1, 2027", "W1 | Shelved | This is bike 4574"]
  press(tab, ["Put on the bench: W1", "Finding"])
  expect tab.is_visible("Firm evidence, against 59 missing bikes")
  expect tab.texts(css(".reasons small")) == ["rules out 43, leaving 16", "rules out 15, leaving 1"]
  expect tab.is_visible("The evidence would fit bike 4567 (W2), already recovered.")
  mark_recovered(tab)
  expect yard_rows(tab)[1] == w1_closed
}

fn change_the_records(tab: BrowserTab) {
  press(tab, ["Batches", "Edit batch TD"])
  tab.type("Name", "Donkey")
  tab.click("Save")
  tab.reload()
  press(tab, ["Missing bikes", "Edit bike 4567", "Delete", "Delete it"])
  expect tab.has_text(css(".toast"), "Case W2 is closed")
  tab.type(css("[name=recovered_on]"), "")
  tab.click("Save")
  expect tab.has_text(css("#bike-form"), "Case W2 is closed") and faulty_fields(tab) == []
  press(tab, ["Cancel", "Edit bike 4567"])
  tab.type(role(:field, "Last dock"), "Toll Bridge")
  tab.click("Save")
  expect tab.is_visible("Toll Bridge") and tab.is_visible("58 missing, 2 recovered")

  press(tab, ["Yard", "Read the finding: W2"])
  expect tab.texts(css(".finding header span"))[1..] == ["W2, tagged Mar 1, 2027", "Mar 1, 2027"]
  expect tab.texts(css("dd"))[2..] == ["Tollgate Mule, 2025", "Infirmary, Sep 20, 2026"]
  expect tab.is_visible("Firm evidence, against 60 missing bikes")
  expect tab.texts(css(".reasons small")) == ["rules out 59, leaving 1"]
  expect tab.count(css(".already-recovered")) == 0
}

fn reopen_for_a_third_wreck(tab: BrowserTab) {
  enter(tab, "TD23915")
  expect heading(tab) == "No missing bike fits"
  expect tab.is_visible("The evidence would fit bike 4567 (W2), already recovered.")
  press(tab, ["Shelve this wreck", "Yard", "Reopen W2", "Reopen it"])
  expect saved_fleet(tab).missing().size == 59
  expect yard_rows(tab) == [
    "W3 | Shelved | This is bike 4567 The same bike is named by W2.",
    "W2 | Shelved | This is bike 4567 The same bike is named by W3.",
    "{w1_closed} Check again: bike 4567 would fit too.",
  ]
  press(tab, ["Put on the bench: W3", "Finding"])
  expect tab.is_visible("The same bike is named by W2.")
  mark_recovered(tab)
  expect yard_rows(tab)[1..] == ["W2 | Shelved | No missing bike fits", w1_closed]
}

fn lose_the_bike_again(tab: BrowserTab) {
  tab.click("Missing bikes")
  report_again(tab, 4567, "2027-03-01")
  expect tab.is_visible("That's before it was recovered.") and faulty_fields(tab) == ["lost_on"]
  tab.type("Last seen on", "2027-03-02")
  tab.click("Save")
  expect yard_rows(tab) == [
    "W3 | History | Bike 4567, recovered on Mar 2, 2027",
    "W2 | Shelved | No missing bike fits",
    w1_closed,
  ]
  expect tab.is_visible("Reopen W1") and not tab.is_visible("Reopen W3")
  tab.click("Read the finding: W3")
  expect tab.is_visible("This is bike 4567") and tab.is_visible("The same bike is named by W2.")

  press(tab, ["Back to the Yard", "Put on the bench: W2", "Finding"])
  expect tab.texts(css(".reasons li")) == [
    "Date: missing by Mar 1, 2027, when the wreck was tagged rules out 1, leaving 58",
    "Frame number contains T D 2 3 9 1 5 rules out 58, leaving 0",
  ]
  tab.click("New wreck")
  close_case(tab, "TD23915")
  expect yard_rows(tab)[0] == "W4 | Closed | Bike 4567, recovered on Mar 2, 2027"
}
