import test_tabs { BrowserTab, css, open_tab, role }
import ../clerk {
  press, read_scrap, rename, saved_fleet, search, see, start_renaming, was_told, yard_places,
  yard_rows,
}
import ../rules/eelbrook { eelbrook }

with test_tabs

const six_rows: List<Text> = [
  "W6 | Shelved | This is bike 1050",
  "W5 | Shelved | This is bike 1304",
  "W4 | Shelved | This is bike 1019",
  "W3 | Shelved | This is bike 4841",
  "W2 | Shelved | It could be any of 2 bikes",
  "W1 | Shelved | It could be any of 2 bikes",
]

test "the spellings of a lock are brought together, over a day's work" {
  set_time_limit(240s)
  tab = open_tab("/?screen=yard")
  shelve_six_wrecks(tab)
  refuse_a_blank_name(tab)
  rename_under_a_search(tab)
  rename_the_wreck_on_the_bench(tab)
  leave_an_untagged_wreck_alone(tab)
  rename_a_place_that_has_gone(tab)
  rename_with_the_storage_full(tab)
}

fn enter(tab: BrowserTab, scrap: Str, found_at: Str) {
  tab.click("Identify")
  read_scrap(tab, scrap)
  tab.click("Finding")
  tab.type("Found at", found_at)
}

fn shelve(tab: BrowserTab, scrap: Str, found_at: Str) {
  enter(tab, scrap, found_at)
  press(tab, ["Shelve this wreck", "Yard"])
}

fn offered(tab: BrowserTab) -> List<Text> {
  tab.click("Rename a place")
  options = tab.texts(css("#rename-form option"))
  tab.click("Cancel")
  options
}

// The newest is first, and ends in its close button.
fn last_notice(tab: BrowserTab) -> Text { tab.texts(css(".toast"))[0].replace(" ×", "") }

fn shelve_six_wrecks(tab: BrowserTab) {
  expect tab.is_disabled("Rename a place")
  shelve(tab, "TD239", "Lock 9")
  shelve(tab, "KA3197", " Lock 9 ")
  shelve(tab, "TE72535", "Lock Nine")
  shelve(tab, "HA52049", "Lock 90")
  shelve(tab, "HB38071", "lock 9")
  shelve(tab, "HA52666", "")
  expect yard_rows(tab) == six_rows
  expect offered(tab) == ["Lock 9", "lock 9", "Lock 90", "Lock Nine"]
}

fn refuse_a_blank_name(tab: BrowserTab) {
  saved = tab.stored(:local, "fleet")
  rename(tab, "Lock 9", "   ")
  expect tab.is_visible("Give the place a name.")
  tab.type("New name", "")
  tab.click("Save")
  expect tab.is_visible("Give the place a name.")
  tab.type("New name", "Weir")
  tab.click("Cancel")
  expect tab.stored(:local, "fleet") == saved and not tab.is_visible("New name")
}

fn rename_under_a_search(tab: BrowserTab) {
  expect search(tab, "nine") == ["W3"]
  rename(tab, "Lock 9", " Lock Nine ")
  expect last_notice(tab) == "Renamed the place for 2 wrecks."
  expect tab.texts(css("tbody tr > :first-child")) == ["W3", "W2", "W1"]
  tab.reload()
  expect yard_places(tab) == ["", "lock 9", "Lock 90", "Lock Nine", "Lock Nine", "Lock Nine"]
  expect yard_rows(tab) == six_rows and offered(tab) == ["lock 9", "Lock 90", "Lock Nine"]
}

fn rename_the_wreck_on_the_bench(tab: BrowserTab) {
  other = open_tab("/?screen=yard")
  other.click("Put on the bench: W5")
  see(other, [:diamond])
  other.click("Frame number")
  other.type("Characters you can read", "071")
  rename(tab, "lock 9", "Lock Nine")
  expect last_notice(tab) == "Renamed the place for 1 wreck."

  expect other.screen().contains("W5 is on the bench.")
  expect other.value("Characters you can read") == "071" and other.count(css(".scraps li")) == 1
  expect other.is_visible("Remove contains H B 3 8 0 7 1")
  other.click("Questions")
  expect other.texts(css(".note strong")) == ["Diamond"]
  other.click("Finding")
  expect other.value("Found at") == "Lock Nine"
  other.click("Shelve this wreck")
  other.reload()
  expect yard_places(other)[1] == "Lock Nine"
  other.close()
}

fn leave_an_untagged_wreck_alone(tab: BrowserTab) {
  enter(tab, "TD23915", "Lock 90")
  tab.click("Yard")
  rename(tab, "Lock 90", "Infirmary")
  expect last_notice(tab) == "Renamed the place for 1 wreck." and yard_places(tab)[2] == "Infirmary"
  tab.click("Identify")
  expect tab.value("Found at") == "Lock 90"
  tab.click("Shelve this wreck")
  expect was_told(tab, "shelved as W7.") and yard_places(tab)[0] == "Lock 90"
}

fn rename_a_place_that_has_gone(tab: BrowserTab) {
  rename(tab, "Infirmary", "Infirmary Basin")
  expect last_notice(tab) == "Renamed the place for 1 wreck." and saved_fleet(tab) == eelbrook
  expect eelbrook.bikes.any(bike => bike.plate == 4567 and bike.last_dock == "Infirmary")

  start_renaming(tab, "Lock 90", "Weir")
  other = open_tab("/?screen=yard")
  press(other, ["Discard W7", "Discard it"])
  other.close()
  saved = tab.stored(:local, "fleet")
  tab.click("Save")
  expect was_told(tab, "No tagged wreck has that place any longer, so nothing was renamed.")
  expect tab.stored(:local, "fleet") == saved and tab.value("Place") == "Lock 90"
  tab.click("Cancel")
}

fn rename_with_the_storage_full(tab: BrowserTab) {
  (short, long) = ("Lock Nine", "Lock Nine, below the lower gates")
  tab.set_storage_full(true)
  rename(tab, short, long)
  expect was_told(tab, "couldn't be saved, so nothing has changed")
  expect tab.texts(css(".place")) == ["", short, "Infirmary Basin", short, short, short]

  tab.set_storage_full(false)
  tab.click("Save")
  expect last_notice(tab) == "Renamed the place for 4 wrecks."
  tab.reload()
  expect yard_places(tab) == ["", long, "Infirmary Basin", long, long, long]
}

test "the wrecks on every page are renamed" {
  set_time_limit(240s)
  tab = open_tab("/")
  for _ in 0..30 {
    see(tab, [:diamond])
    tab.click("Finding")
    tab.type("Found at", "Wier")
    tab.click("Shelve this wreck")
  }

  tab.click("Yard")
  rename(tab, "Wier", "Weir")
  expect last_notice(tab) == "Renamed the place for 30 wrecks."
  expect search(tab, "wier") == [] and tab.is_visible("No results")
  expect search(tab, "weir").size == 25 and tab.is_visible("1–25 of 30")
}
