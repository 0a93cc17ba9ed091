// What the page tests' clerk does again and again.
import json
import test_tabs { BrowserTab, TabStorageArea, css, role }
import time { Date }
import ./rules/book { Book }
import ./rules/eelbrook { eelbrook }
import ./rules/features { Choice }
import ./rules/fleet { Bike, Fleet }

// Picks each choice's feature from the list, and then answers it.
pub fn see(tab: BrowserTab, choices: [Choice]) {
  for choice in choices {
    tab.click(choice.feature.title)
    tab.click(choice.label)
  }
}

pub fn heading(tab: BrowserTab) -> Text { tab.texts(css("#work h2")).join(" | ") }

pub fn plates(tab: BrowserTab) -> List<Text> { tab.texts(css(".lineup .number-plate")) }

pub fn read_scrap(tab: BrowserTab, typed: Str) {
  tab.click("Frame number")
  tab.type("Characters you can read", typed)
  tab.click("Add scrap")
}

pub fn saved_fleet(tab: BrowserTab) -> Fleet {
  json.decode_saved<Book>(tab.stored(:unsent, "fleet") else panic("nothing has been saved")).fleet
}

// Every text that's stored, under its area and key. That leaves out what `leave_room` fills it
// with.
pub fn all_saved(tab: BrowserTab) -> Map<Text, Text> {
  var texts = Map<Text, Text>()
  for area in [TabStorageArea.local, :unsent] {
    for key in tab.stored_keys(area) {
      if key != "filler" { texts["{area.name}/{key}"] = tab.stored(area, key) else "" }
    }
  }

  texts
}

// The sample, with bike 4567 last seen on a day that hasn't come, as an older save may have it.
pub fn mistyped_fleet() -> Fleet {
  lost_on = Date.parse("2027-09-20") else panic("not a date")
  bikes =
    eelbrook.bikes.map(bike => if bike.plate == 4567 { Bike { ..bike, lost_on } } else { bike })
  Fleet.of(eelbrook.batches, bikes)
}

pub fn identify_4567(tab: BrowserTab) {
  read_scrap(tab, "23915")
  tab.click("See the finding")
}

// Goes to the bench from any screen, adds a scrap, and ends at the finding.
pub fn enter(tab: BrowserTab, scrap: Str, found_at: Str = "") {
  tab.click("Identify")
  read_scrap(tab, scrap)
  tab.click("Finding")
  if found_at != "" { tab.type("Found at", found_at) }
}

pub fn shelve(tab: BrowserTab, scrap: Str, found_at: Str = "") {
  enter(tab, scrap, found_at: found_at)
  tab.click("Shelve this wreck")
}

pub fn close_case(tab: BrowserTab, scrap: Str, found_at: Str = "") {
  enter(tab, scrap, found_at: found_at)
  mark_recovered(tab)
}

// Acts on the finding that's showing, and says yes.
pub fn mark_recovered(tab: BrowserTab) { press(tab, ["Mark as recovered", "Take it off"]) }

// Fills in just what the form needs, and leaves it open.
pub fn start_report(tab: BrowserTab, plate: Str, digits: Str, batch: Str = "HD: Harrow Porter") {
  tab.click("Report a bike")
  tab.type(role(:field, "Plate"), plate)
  tab.type("Made in batch", batch)
  tab.type("Five frame digits", digits)
  tab.type(role(:field, "Last dock"), "Lido")
}

pub fn report(tab: BrowserTab, plate: Str, digits: Str, batch: Str = "HD: Harrow Porter") {
  start_report(tab, plate, digits, batch: batch)
  tab.type("Last seen on", "2027-01-02")
  tab.type("Lock", "Keypad box")
  tab.click("Save")
}

// Describes a batch that's built like the last one, and leaves its form open.
pub fn start_batch(tab: BrowserTab, letters: Str) {
  tab.click("Add a batch")
  tab.type("Name", "Marsh Otter")
  tab.type("Frame letters", letters)
  tab.type("Year", "2027")
}

// Returns the file's text.
pub fn back_up(tab: BrowserTab) -> Text {
  go_to(tab, "Missing bikes")
  tab.click("Back up")
  tab.downloads().last()?.text() else panic("nothing came")
}

pub fn restore(tab: BrowserTab, file: Str) {
  go_to(tab, "Missing bikes")
  choose_file(tab, file)
  tab.click("Replace them")
}

pub fn choose_file(tab: BrowserTab, contents: Str) {
  tab.click("Restore")
  tab.add_file("fleet.json", "application/json", contents.bytes)
  tab.type(css("input[type=file]"), "fleet.json")
}

pub fn was_told(tab: BrowserTab, words: Str) -> Bool {
  tab.texts(css("dialog, .toast")).any(text => text.contains(words))
}

// The names of the fields that the open form has marked as wrong.
pub fn faulty_fields(tab: BrowserTab) -> List<Text> {
  names = ["letters", "plate", "batch", "serial", "last_dock", "lost_on", "recovered_on"]
  names.filter(name => tab.count(css("[name={name}][aria-invalid=true]")) > 0).map(it => it.text())
}

pub fn fit_count(tab: BrowserTab) -> Text { tab.texts(css(".lineup h3"))[1] }

pub fn press(tab: BrowserTab, buttons: [Str]) {
  for button in buttons { tab.click(button) }
}

// Closes any form that's open, and follows the link to a screen.
pub fn go_to(tab: BrowserTab, screen: Str) {
  if tab.is_visible("Cancel") { tab.click("Cancel") }
  tab.click(role(:link, screen))
}

// Goes to the Yard, and reads each row's tag, state and finding.
pub fn yard_rows(tab: BrowserTab) -> List<Text> {
  tab.click(role(:link, "Yard"))
  if tab.is_visible("No wreck has been shelved or closed.") { return [] }
  cells = tab.texts(css("tbody td, tbody th"))
  List.filled_by(cells.size / 6, i => "{cells[6 * i]} | {cells[6 * i + 3]} | {cells[6 * i + 4]}")
}

pub fn report_again(tab: BrowserTab, plate: Int, day: Str) {
  tab.click("Missing again: bike {plate}")
  tab.type(role(:field, "Last dock"), "Lido")
  tab.type("Last seen on", day)
  tab.click("Save")
}

// Goes to the Yard, and reads each row's "Found at".
pub fn yard_places(tab: BrowserTab) -> List<Text> {
  tab.click(role(:link, "Yard"))
  tab.texts(css("tbody tr > :nth-child(3)"))
}

pub fn start_renaming(tab: BrowserTab, place: Str, new_name: Str) {
  tab.click(role(:button, "Rename a place"))
  tab.type("Place", place)
  tab.type("New name", new_name)
}

pub fn rename(tab: BrowserTab, place: Str, new_name: Str) {
  start_renaming(tab, place, new_name)
  tab.click("Save")
}

// Searches the table that's showing, and reads the tag or the plate of each row on its page.
pub fn search(tab: BrowserTab, words: Str) -> List<Text> {
  tab.type("Search", words)
  tab.texts(css("tbody tr > :first-child"))
}

// Fills the storage, apart from about this many characters. Removing "filler" makes room again.
pub fn leave_room(tab: BrowserTab, room: Int) {
  // Asking about layout moves the test to Chromium, where `browser_only` would have it skipped.
  _ = tab.bounding_box(css("main"))

  // Chromium has room for this many characters, in keys and values.
  quota = 5 * 1024 * 1024
  used = all_saved(tab).map((key, text) => key.size + text.size).sum()
  tab.store(:local, "filler", "x".repeat(quota - used - room))
}
