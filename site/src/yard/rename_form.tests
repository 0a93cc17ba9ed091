import test_tabs { BrowserTab, css, open_tab, role }
import ../clerk {
  back_up, close_case, enter, press, rename, report_again, restore, saved_fleet, search, see,
  shelve, start_renaming, was_told, yard_places, yard_rows,
}
import ../rules/eelbrook { eelbrook }

with test_tabs

const six_rows: List<Text> = [
  "W6 | Shelved | This is bike 1050",
  "W5 | Shelved | This is bike 1304",
  "W4 | Shelved | This is bike 1019",
  "W3 | Shelved | This is bike 4841",
  "W2 | Shelved | It could be any of 2 bikes",
  "W1 | Shelved | It could be any of 2 bikes",
]

test "the spellings of a lock are brought together, over a day's work" {
  set_time_limit(240s)
  tab = open_tab("/?screen=yard")
  shelve_six_wrecks(tab)
  refuse_a_blank_name(tab)
  rename_under_a_search(tab)
  rename_the_wreck_on_the_bench(tab)
  leave_an_untagged_wreck_alone(tab)
  rename_a_place_that_has_gone(tab)
  rename_with_the_storage_full(tab)
}

fn offered(tab: BrowserTab) -> List<Text> {
  tab.click("Rename a place")
  options = tab.texts(css("#rename-form option"))
  tab.click("Cancel")
  options
}

// The newest is first, and ends in its close button.
fn last_notice(tab: BrowserTab) -> Text { tab.texts(css(".toast"))[0].replace(" ×", "") }

fn shelve_six_wrecks(tab: BrowserTab) {
  expect tab.is_disabled("Rename a place")
  shelve(tab, "TD239", found_at: "Lock 9")
  shelve(tab, "KA3197", found_at: " Lock 9 ")
  shelve(tab, "TE72535", found_at: "Lock Nine")
  shelve(tab, "HA52049", found_at: "Lock 90")
  shelve(tab, "HB38071", found_at: "lock 9")
  shelve(tab, "HA52666")
  expect yard_rows(tab) == six_rows
  expect offered(tab) == ["Lock 9", "lock 9", "Lock 90", "Lock Nine"]
}

fn refuse_a_blank_name(tab: BrowserTab) {
  saved = tab.stored(:unsent, "fleet")
  rename(tab, "Lock 9", "   ")
  expect tab.is_visible("Give the place a name.")
  tab.type("New name", "")
  tab.click("Save")
  expect tab.is_visible("Give the place a name.")
  tab.type("New name", "Weir")
  tab.click("Cancel")
  expect tab.stored(:unsent, "fleet") == saved and not tab.is_visible("New name")
}

fn rename_under_a_search(tab: BrowserTab) {
  expect search(tab, "nine") == ["W3"]
  rename(tab, "Lock 9", " Lock Nine ")
  expect last_notice(tab) == "Renamed the place for 2 wrecks."
  expect tab.texts(css("tbody tr > :first-child")) == ["W3", "W2", "W1"]
  tab.reload()
  expect yard_places(tab) == ["", "lock 9", "Lock 90", "Lock Nine", "Lock Nine", "Lock Nine"]
  expect yard_rows(tab) == six_rows and offered(tab) == ["lock 9", "Lock 90", "Lock Nine"]
}

fn rename_the_wreck_on_the_bench(tab: BrowserTab) {
  other = open_tab("/?screen=yard")
  other.click("Put on the bench: W5")
  see(other, [:diamond])
  other.click("Frame number")
  other.type("Characters you can read", "071")
  rename(tab, "lock 9", "Lock Nine")
  expect last_notice(tab) == "Renamed the place for 1 wreck."

  expect other.screen().contains("W5 is on the bench.")
  expect other.value("Characters you can read") == "071" and other.count(css(".scraps li")) == 1
  expect other.is_visible("Remove contains H B 3 8 0 7 1")
  other.click("Questions")
  expect other.texts(css(".note strong")) == ["Diamond"]
  other.click("Finding")
  expect other.value("Found at") == "Lock Nine"
  other.click("Shelve this wreck")
  other.reload()
  expect yard_places(other)[1] == "Lock Nine"
  other.close()
}

fn leave_an_untagged_wreck_alone(tab: BrowserTab) {
  enter(tab, "TD23915", found_at: "Lock 90")
  tab.click("Yard")
  rename(tab, "Lock 90", "Infirmary")
  expect last_notice(tab) == "Renamed the place for 1 wreck." and yard_places(tab)[2] == "Infirmary"
  tab.click("Identify")
  expect tab.value("Found at") == "Lock 90"
  tab.click("Shelve this wreck")
  expect was_told(tab, "shelved as W7.") and yard_places(tab)[0] == "Lock 90"
}

fn rename_a_place_that_has_gone(tab: BrowserTab) {
  rename(tab, "Infirmary", "Infirmary Basin")
  expect last_notice(tab) == "Renamed the place for 1 wreck." and saved_fleet(tab) == eelbrook
  expect eelbrook.bikes.any(bike => bike.plate == 4567 and bike.last_dock == "Infirmary")

  start_renaming(tab, "Lock 90", "Weir")
  other = open_tab("/?screen=yard")
  press(other, ["Discard W7", "Discard it"])
  other.close()
  saved = tab.stored(:unsent, "fleet")
  tab.click("Save")
  expect was_told(tab, "No tagged wreck has that place any longer, so nothing was renamed.")
  expect tab.stored(:unsent, "fleet") == saved and tab.value("Place") == "Lock 90"
  tab.click("Cancel")
}

fn rename_with_the_storage_full(tab: BrowserTab) {
  (short, long) = ("Lock Nine", "Lock Nine, below the lower gates")
  tab.set_storage_full(true)
  rename(tab, short, long)
  expect was_told(tab, "couldn't be saved, so nothing has changed")
  expect tab.texts(css(".place")) == ["", short, "Infirmary Basin", short, short, short]

  tab.set_storage_full(false)
  tab.click("Save")
  expect last_notice(tab) == "Renamed the place for 4 wrecks."
  tab.reload()
  expect yard_places(tab) == ["", long, "Infirmary Basin", long, long, long]
}

test "the wrecks on every page are renamed" {
  set_time_limit(240s)
  tab = open_tab("/")
  for _ in 0..30 {
    see(tab, [:diamond])
    tab.click("Finding")
    tab.type("Found at", "Wier")
    tab.click("Shelve this wreck")
  }

  tab.click("Yard")
  rename(tab, "Wier", "Weir")
  expect last_notice(tab) == "Renamed the place for 30 wrecks."
  expect search(tab, "wier") == [] and tab.is_visible("No results")
  expect search(tab, "weir").size == 25 and tab.is_visible("1–25 of 30")
}

test "a closed case or history is renamed in its row, but its kept finding doesn't change" {
  set_time_limit(120s)
  tab = open_tab("/")
  for scrap in ["TD23915", "TE72535"] { close_case(tab, scrap, found_at: "Wier") }
  tab.click("Missing bikes")
  report_again(tab, 4841, "2027-03-01")
  (rows, kept) = (yard_rows(tab), kept_findings(tab))
  expect kept.all(text => text.contains("Found at Wier"))

  // The State filter hides both rows from the first renaming.
  shelve(tab, "KA3197", found_at: "Wier")
  press(tab, ["Yard", "Filter by State", role(:checkbox, "Shelved")])
  tab.press("escape")
  rename(tab, "Wier", "The Weir")
  expect last_notice(tab) == "Renamed the place for 3 wrecks." and offered(tab) == ["The Weir"]
  tab.click("Reset")
  rename(tab, "The Weir", "Weir")
  expect search(tab, "weir") == ["W3", "W2", "W1"] and search(tab, "wier") == []

  other = open_tab("/?screen=register", browser: "other")
  restore(other, back_up(tab))
  for either in [tab, other] {
    either.reload()
    expect yard_places(either) == ["Weir", "Weir", "Weir"]
    expect yard_rows(either)[1..] == rows and kept_findings(either) == kept
  }

  press(tab, ["Reopen W1", "Reopen it", "Put on the bench: W1", "Finding"])
  expect tab.value("Found at") == "Weir"
}

fn kept_findings(tab: BrowserTab) -> List<Text> {
  var findings = List<Text>()
  for name in ["W1", "W2"] {
    tab.click("Read the finding: {name}")
    findings.extend(tab.texts(css(".finding")))
    tab.click("Back to the Yard")
  }

  findings
}

// W1 is shelved, and W2 is on the bench at its finding. Both were found at "Wier".
fn open_two_wrecks() -> BrowserTab {
  tab = open_tab("/")
  for scrap in ["TD239", "KA3197"] { shelve(tab, scrap, found_at: "Wier") }
  press(tab, ["Yard", "Put on the bench: W2", "Finding"])
  tab
}

test "the wreck on the bench goes by the place that was last typed, even while the form is open" {
  set_time_limit(120s)
  (tab, other) = (open_two_wrecks(), open_tab("/?screen=yard"))
  start_renaming(other, "Wier", "Weir")
  tab.type("Found at", "Quay")
  expect other.texts(css("#rename-form option")) == ["Quay", "Wier"]
  other.click("Save")
  expect last_notice(other) == "Renamed the place for 1 wreck." and tab.value("Found at") == "Quay"
  rename(other, "Quay", "Pier")
  expect tab.value("Found at") == "Pier"
  tab.type("Found at", "Pier Head")
  expect other.texts(css(".place")) == ["Pier Head", "Weir"]
}

test "Save goes by work at the bench that this tab hasn't heard of, and keeps it" {
  tab = open_two_wrecks()
  tab.click("Yard")
  start_renaming(tab, "Wier", "Weir")
  (typed, expected) = each(("Quay", "Quay"), (" Wier", "Weir"))
  work = (tab.stored(:unsent, "case") else "")
    .replace(`"Wier"`, "\"{typed}\"")
    .replace(`"examiner":""`, `"examiner":"Ida"`)
  tab.store(:unsent, "case", work, is_heard: false)
  tab.click("Save")
  tab.reload()
  expect yard_places(tab) == [expected, "Weir"]
  press(tab, ["Identify", "Finding"])
  expect tab.value("Examined by") == "Ida"
}

test "the wreck on the bench is renamed with its work, even if only the book's save went through" {
  tab = open_two_wrecks()
  tab.type("Examined by", "Ida")
  work = tab.stored(:unsent, "case")
  tab.click("Yard")
  rename(tab, "Wier", "Weir")
  tab.store(:unsent, "case", work)
  tab.reload()
  press(tab, ["Identify", "Finding"])
  expect tab.value("Found at") == "Weir" and tab.value("Examined by") == "Ida"
}

test "with the storage full, the wreck on the bench isn't renamed either, and keeps an unsaved answer" {
  set_time_limit(120s)
  tab = open_two_wrecks()
  tab.set_storage_full(true)
  has_answer = each(false, true)
  if has_answer { press(tab, ["Questions", "Can't tell"]) }
  tab.click("Yard")
  rename(tab, "Wier", "W")
  expect was_told(tab, "nothing has changed") and tab.texts(css(".place")) == ["Wier", "Wier"]

  tab.set_storage_full(false)
  tab.click("Save")
  tab.reload()
  expect yard_places(tab) == ["W", "W"]
  tab.click("Identify")
  expect tab.count(css(".note")) == if has_answer { 1 } else { 0 }
}

test "of two tabs that rename one place, the second renames nothing" {
  (tab, other) = (open_two_wrecks(), open_tab("/?screen=yard"))
  tab.click("Yard")
  start_renaming(tab, "Wier", "Weir")
  rename(other, "Wier", "Quay")
  tab.click("Save")
  expect was_told(tab, "nothing was renamed") and tab.texts(css(".place")) == ["Quay", "Quay"]
}

test "there's nothing to rename while the only place is a blank, or an untagged wreck's" {
  tab = open_tab("/")
  shelve(tab, "TD239", found_at: "  ")
  enter(tab, "KA3197", found_at: "Wier")
  tab.click("Yard")
  expect tab.is_disabled("Rename a place")
}

test "the browser asks before dropping a new name that hasn't been saved" {
  tab = open_tab("/")
  shelve(tab, "KA3197", found_at: "Wier")
  tab.click("Yard")
  start_renaming(tab, "Wier", "Weir")
  button = each("", "Save", "Cancel")
  if button != "" { tab.click(button) }
  tab.reload()
  expect tab.browser_messages().has("Leave site?") == (button == "")
}

test "places that only differ in the spaces between their words are renamed apart" {
  tab = open_tab("/")
  shelve(tab, "TD239", found_at: "Lock 9")
  shelve(tab, "KA3197", found_at: "Lock  9")
  tab.click("Yard")
  expect offered(tab).size == 2

  // The two look alike in the list, where the one with more spaces is first.
  tab.click("Rename a place")
  tab.type("New name", "Weir")
  tab.click("Save")
  expect yard_places(tab) == ["Weir", "Lock 9"]
}

test "a renamed case becomes history with both names, once its bike's form is up to date" {
  set_time_limit(120s)
  (tab, other) = (open_tab("/"), open_tab("/?screen=register"))
  close_case(tab, "TD23915", found_at: "Wier")
  tab.click("Yard")
  rename(tab, "Wier", "Weir")
  press(tab, ["Missing bikes", "Missing again: bike 4567"])
  expect was_told(tab, "Its case W1 will become history, which can't be reopened.")

  other.click("Edit bike 4567")
  other.type(role(:field, "Last dock"), "Quay")
  other.click("Save")
  tab.type(role(:field, "Last dock"), "Lido")
  tab.click("Save")
  expect was_told(tab, "This record was changed in another tab. Cancel, and open it again.")

  tab.click("Cancel")
  report_again(tab, 4567, "2027-03-01")
  expect yard_rows(tab) == ["W1 | History | Bike 4567, recovered on Mar 1, 2027"]
  expect yard_places(tab) == ["Weir"]
  tab.click("Read the finding: W1")
  expect tab.texts(css(".signature p")) == ["Found at Wier", "Examined by"]
}
