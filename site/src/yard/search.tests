import test_tabs { BrowserTab, css, open_tab, role }
import ../clerk {
  close_case, mark_recovered, press, read_scrap, report_again, search, see, shelve, yard_rows,
}

with test_tabs

test "a closed case is found by its bike's plate" {
  tab = open_tab("/")
  close_case(tab, "TD23915")
  expect yard_rows(tab) == ["W1 | Closed | Bike 4567, recovered on Mar 1, 2027"]
  expect search(tab, "4567") == ["W1"]
}

test "the search follows a day's work in the yard" {
  set_time_limit(240s)
  tab = open_tab("/")
  enter_four_wrecks(tab)
  search_for_plates_and_words(tab)
  find_a_case_to_check_again(tab)
  settle_it_in_another_tab(tab)
  find_history_and_rivals(tab)
}

fn enter_four_wrecks(tab: BrowserTab) {
  close_case(tab, "TD23915", found_at: "Lock Nine")
  shelve(tab, "TD239", found_at: "Lock Nine")
  shelve(tab, "KA3197", found_at: "Weir")
  close_case(tab, "TE72535", found_at: "Weir")
  expect yard_rows(tab) == [
    "W4 | Closed | Bike 4841, recovered on Mar 1, 2027",
    "W3 | Shelved | It could be any of 2 bikes",
    "W2 | Shelved | This is bike 4574",
    "W1 | Closed | Bike 4567, recovered on Mar 1, 2027",
  ]
}

fn search_for_plates_and_words(tab: BrowserTab) {
  expect search(tab, "4567") == ["W1"] and search(tab, "4574") == ["W2"]
  for words in ["2666", "Discard", "nine 4841"] {
    expect search(tab, words) == [] and tab.is_visible("No results")
  }

  expect search(tab, "weir 4841") == ["W4"] and search(tab, "WEIR") == ["W4", "W3"]
  expect search(tab, "any of") == ["W3"]
  expect search(tab, "") == ["W4", "W3", "W2", "W1"]
  expect tab.texts(css("thead button")) == ["Tag", "Tagged on", "Found at", "State"]
}

fn find_a_case_to_check_again(tab: BrowserTab) {
  press(tab, ["Put on the bench: W2", "Finding"])
  mark_recovered(tab)
  press(tab, ["Yard", "Reopen W1", "Reopen it"])
  expect search(tab, "4567") == ["W2", "W1"]
  expect tab.texts(css(".summary")) == [
    "Bike 4574, recovered on Mar 1, 2027 Check again: bike 4567 would fit too.",
    "This is bike 4567",
  ]
  press(tab, ["Filter by State", role(:checkbox, "Shelved")])
  tab.press("escape")
  expect search(tab, "4567") == ["W1"]
  tab.click("Reset")
  expect search(tab, "check again") == ["W2"]
}

fn settle_it_in_another_tab(tab: BrowserTab) {
  other = open_tab("/?screen=yard")
  press(other, ["Put on the bench: W1", "Finding"])
  mark_recovered(other)
  expect tab.value("Search") == "check again" and tab.is_visible("No results")
  other.close()
}

fn find_history_and_rivals(tab: BrowserTab) {
  tab.click("Missing bikes")
  report_again(tab, 4841, "2027-03-01")
  expect yard_rows(tab)[0] == "W4 | History | Bike 4841, recovered on Mar 1, 2027"
  expect search(tab, "4841") == ["W4"] and tab.texts(css("tbody .buttons")) == ["Read the finding"]
  for _ in 0..2 { shelve(tab, "TE72535") }
  tab.click("Yard")
  expect search(tab, "4841") == ["W6", "W5", "W4"]
  expect search(tab, "same bike") == ["W6", "W5"] and search(tab, "W5") == ["W6", "W5"]
}

test "a row is found though it's on another page" {
  set_time_limit(240s)
  tab = open_tab("/")
  close_case(tab, "TD23915")
  for _ in 0..30 {
    see(tab, [:diamond])
    tab.click("Shelve this wreck")
  }

  tab.click("Yard")
  expect search(tab, "").last() == "W7" and search(tab, "4567") == ["W1"]
}

test "the search follows the evidence that another tab adds at the bench" {
  set_time_limit(120s)
  (tab, other) = (open_tab("/?screen=yard"), open_tab("/"))
  shelve(other, "TD239")
  press(other, ["Yard", "Put on the bench: W1"])
  expect search(tab, "4567") == []
  read_scrap(other, "915")
  expect tab.texts(css(".summary")) == ["This is bike 4567"]
}
