import test_tabs { open_tab }
import ../clerk { press, read_scrap, search, yard_rows }

with test_tabs

test "a closed case is found by its bike's plate" {
  tab = open_tab("/")
  read_scrap(tab, "TD23915")
  press(tab, ["Finding", "Mark as recovered", "Take it off"])
  expect yard_rows(tab) == ["W1 | Closed | Bike 4567, recovered on Mar 1, 2027"]
  expect search(tab, "4567") == ["W1"]
}
