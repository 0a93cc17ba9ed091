import test_tabs { css, open_tab }
import ./clerk { identify_4567, report, saved_fleet }

with test_tabs

test "a report that can't be saved stays in its form, and can be sent again" {
  tab = open_tab("/?screen=register")
  tab.set_storage_full(true)
  report(tab, "77", "00123")
  expect not tab.screen().contains("Bike 77 is in the register.")
  expect tab.value("Five frame digits") == "00123"

  tab.set_storage_full(false)
  tab.click("Save")
  expect tab.screen().contains("Bike 77 is in the register.")
  expect saved_fleet(tab).bikes.size == 61
}

test "a recovery that can't be saved doesn't erase another tab's report" {
  (tab, other) = (open_tab("/"), open_tab("/?screen=register"))
  identify_4567(tab)
  tab.set_storage_full(true)
  for button in ["Mark as recovered", "Take it off"] { tab.click(button) }
  tab.set_storage_full(false)
  report(other, "77", "00123")
  for button in ["Mark as recovered", "Take it off"] { tab.click(button) }
  expect saved_fleet(tab).bikes.size == 61
}
