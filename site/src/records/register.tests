import test_tabs { css, open_tab, role }
import ../clerk { faulty_fields, plates, report, report_again, saved_fleet, see }
import ../rules/eelbrook { eelbrook }

with test_tabs

test "a reported bike heads the register, and becomes a candidate with its refit" {
  tab = open_tab("/?screen=register")
  report(tab, "77", "00123")
  expect tab.is_visible("61 missing, 0 recovered")
  expect tab.texts(css("tbody td, tbody th"))[..6]
    == ["77", "HD00123", "Harrow Porter", "Lido", "Jan 2, 2027", "Missing"]
  tab.click("Identify")
  see(tab, [:diamond, :double_bar, :keypad_lock])
  expect plates(tab) == ["77", "1938", "1946", "1958"]
}

test "a bad report is explained, and what was typed stays" {
  (plate, digits, message) = each(
    ("1938", "00123", "That plate is already in the register."),
    ("77", "70184", "Another bike already has that frame number."),
    ("77", "123", "Use five digits."),
  )
  tab = open_tab("/?screen=register")
  report(tab, plate, digits)
  expect tab.is_visible(message) and tab.value("Five frame digits") == digits
  tab.click("Cancel")
  expect tab.is_visible("60 missing, 0 recovered")
}

test "a record can be marked as recovered, made missing again, and deleted" {
  tab = open_tab("/?screen=register")
  tab.click("Edit bike 1618")
  tab.type(css("[name=recovered_on]"), "2026-12-19")
  tab.click("Save")
  expect tab.is_visible("That's before it was last seen.")
    and faulty_fields(tab) == ["recovered_on"]
  tab.type(css("[name=recovered_on]"), "2026-12-20")
  tab.click("Save")
  expect tab.is_visible("59 missing, 1 recovered")

  tab.click("Edit bike 1618")
  expect tab.value("Lock") == "coil_lock"
  tab.type(css("[name=recovered_on]"), "")
  tab.click("Save")
  expect tab.is_visible("60 missing, 0 recovered")

  tab.click("Edit bike 1618")
  tab.click("Delete")
  tab.click("Delete it")
  expect tab.is_visible("59 missing, 0 recovered")
}

test "a form doesn't save over what another tab has changed" {
  (tab, other) = (open_tab("/?screen=register"), open_tab("/?screen=register"))
  tab.click("Edit bike 1618")
  other.click("Edit bike 1618")
  other.type(css("[name=recovered_on]"), "2027-01-05")
  other.click("Save")
  tab.click("Save")
  expect tab.screen().contains("changed in another tab")
  expect other.is_visible("59 missing, 1 recovered")
}

test "saving a bike's form untouched changes no record" {
  tab = open_tab("/?screen=register")
  tab.click("Edit bike 1618")
  tab.click("Save")
  expect saved_fleet(tab).bikes.sorted_by(bike => bike.plate) == eelbrook.bikes
}

test "two tabs that each delete a bike delete just those two" {
  (tab, other) = (open_tab("/?screen=register"), open_tab("/?screen=register"))
  tab.click("Edit bike 1618")
  other.click("Edit bike 2315")
  for button in ["Delete", "Delete it"] {
    tab.click(button)
    other.click(button)
  }

  expect saved_fleet(tab).bikes == eelbrook.bikes.filter(bike => bike.plate is not 1618 | 2315)
}

test "deleting a bike spares another that has since been given its plate" {
  (tab, other) = (open_tab("/?screen=register"), open_tab("/?screen=register"))
  tab.click("Edit bike 1618")
  other.click("Edit bike 1618")
  other.type(role(:field, "Plate"), "1617")
  other.click("Save")
  report(other, "1618", "00123")
  records = saved_fleet(other)

  tab.click("Delete")
  tab.click("Delete it")
  expect saved_fleet(tab) == records and tab.screen().contains("changed in another tab")
}

test "a bike that was recovered with no case can go missing again on the same day" {
  tab = open_tab("/?screen=register")
  expect not tab.is_visible("Missing again: bike 1618")
  tab.click("Edit bike 1618")
  tab.type(css("[name=recovered_on]"), "2027-01-05")
  tab.click("Save")
  report_again(tab, 1618, "2027-01-05")
  expect tab.texts(css("tbody td, tbody th"))[..6]
    == ["1618", "HC28120", "Harrow Roadster III", "Lido", "Jan 5, 2027", "Missing"]
}
