// Days that haven't come yet, in the register's forms. Today is 1 March 2027.
import json
import test_tabs { BrowserTab, css, open_blank_tab, open_tab, role, wait }
import ../clerk {
  close_case, faulty_fields, mistyped_fleet, press, report_again, restore, saved_fleet, shelve,
  start_report, yard_rows,
}
import ../rules/eelbrook { eelbrook }

with test_tabs

fn save_date(tab: BrowserTab, field: Str, day: Str) {
  tab.type(css("[name={field}]"), day)
  tab.click("Save")
}

fn expect_refusal(tab: BrowserTab, field: Str) {
  expect tab.is_visible("That day hasn't come yet.")
  expect faulty_fields(tab) == [field.text()]
  tab.click("Cancel")
}

fn correct_4567(tab: BrowserTab, field: Str, day: Str) {
  press(tab, ["Missing bikes", "Edit bike 4567"])
  save_date(tab, field, day)
}

test "a correction and a report refuse tomorrow, so it can't rule a bike out" {
  set_time_limit(120s)
  tab = open_tab("/")
  for field in ["lost_on", "recovered_on"] {
    correct_4567(tab, field, "2027-03-02")
    expect_refusal(tab, field)
  }

  start_report(tab, "77", "00123")
  save_date(tab, "lost_on", "2027-03-02")
  expect_refusal(tab, "lost_on")
  shelve(tab, "TD239")
  expect saved_fleet(tab) == eelbrook
  expect yard_rows(tab) == ["W1 | Shelved | It could be any of 2 bikes"]

  correct_4567(tab, "lost_on", "2027-03-01")
  expect tab.is_visible("Bike 4567 is in the register.")
  expect yard_rows(tab) == ["W1 | Shelved | It could be any of 2 bikes"]
}

test "a bike can go missing again today, but not tomorrow" {
  set_time_limit(120s)
  tab = open_tab("/")
  close_case(tab, "TD23915")
  tab.click("Missing bikes")
  report_again(tab, 4567, "2027-03-02")
  expect_refusal(tab, "lost_on")
  expect yard_rows(tab) == ["W1 | Closed | Bike 4567, recovered on Mar 1, 2027"]

  tab.click("Missing bikes")
  report_again(tab, 4567, "2027-03-01")
  expect yard_rows(tab) == ["W1 | History | Bike 4567, recovered on Mar 1, 2027"]
}

test "a later day that a backup has is kept and counts, but can't be changed for another" {
  set_time_limit(120s)
  tab = open_tab("/?screen=register")
  restore(tab, json.encode(mistyped_fleet()))
  shelve(tab, "TD239")
  expect yard_rows(tab) == ["W1 | Shelved | This is bike 4574"]

  press(tab, ["Missing bikes", "Edit bike 4567"])
  tab.type(role(:field, "Last dock"), "Lido")
  tab.click("Save")
  expect saved_fleet(tab).bikes
    .any(bike => "{bike.lost_on}" == "2027-09-20" and bike.last_dock == "Lido")
  correct_4567(tab, "lost_on", "2027-09-21")
  expect_refusal(tab, "lost_on")
  correct_4567(tab, "lost_on", "2026-09-20")
  expect yard_rows(tab) == ["W1 | Shelved | It could be any of 2 bikes"]
}

test "today is the browser's own, at the moment of saving" {
  set_time_limit(120s)

  // After two hours it's 11:00 on 1 March in UTC. Midnight has just passed in Kiritimati and
  // Honolulu, where the form was opened on the day before.
  (zone, today, tomorrow) = each(
    ("Pacific/Kiritimati", "2027-03-02", "2027-03-03"),
    ("Pacific/Honolulu", "2027-03-01", "2027-03-02"),
    ("Etc/GMT+12", "2027-02-28", "2027-03-01"),
  )
  tab = open_blank_tab()
  tab.set_time_zone(zone)
  tab.visit("/?screen=register")
  start_report(tab, "77", "00123")
  wait(2h)
  save_date(tab, "lost_on", tomorrow)
  expect tab.is_visible("That day hasn't come yet.")
  save_date(tab, "lost_on", today)
  expect tab.is_visible("61 missing, 0 recovered")
}
