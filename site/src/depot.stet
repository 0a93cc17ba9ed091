// The fleet's records and the yard, as they're kept in this browser.
import json
import storage
import time { Date }
import ./rules/book { Book }
import ./rules/cases { Case }
import ./rules/eelbrook { eelbrook }
import ./rules/entries { Entry }
import ./rules/fleet { Batch, Bike, Fleet, Name }
import ./rules/places { PlaceName }
import ./rules/refusals { Refusal }
import ./rules/wrecks { Wreck }
import ./saves

// Enough for a case and its kept finding, in characters.
const room_for_a_case = 2000

// What this tab wrote last, since a large book takes longer to read back than to save.
var last_written: (Text, Book)? = none

// An older build's save stands in until it has been moved, as saves.stet explains.
live older = storage.slot("fleet", Book(eelbrook))
live saved = storage.slot("fleet", @older.value, from_text: decode, area: :unsent)

// A spare copy of the book's last tag, so that none is reused even if the book can't be read.
live older_tags = storage.slot("tags", 0)
live tags_given = storage.slot("tags", @older_tags.value, area: :unsent)

pub live book = @saved.value
pub live fleet = @book.fleet
pub live is_unreadable = @saved.is_unreadable or @saved.found is none and @older.is_unreadable

fn decode(text: Str) -> Book? {
  if @last_written is some((written, records)) and written == text { return records }
  json.try_decode<Book>(text)
}

fn read_again() {
  @older.read_again()
  @saved.read_again()
  @older_tags.read_again()
  @tags_given.read_again()
}

// A change is either saved or refused, so the page never goes by records that a reload would lose.
fn save<R: Owned, E>(make_change: fn(edit Book) -> R fails E) -> R fails E | Refusal {
  read_again()
  if @is_unreadable { fail Refusal.unreadable }
  var records = copy @book
  outcome = make_change(edit records)
  write(records)
  outcome
}

// A slot whose own save fails holds on to that value, and stops following the other tabs. So the
// slots here only read, and a write that fails leaves nothing to undo.
fn write(records: Book) {
  text = json.encode(records)
  if not saves.write("fleet", text) { fail Refusal.not_saved }
  @last_written = (text, records)
  read_again()
  if records.last_tag > @tags_given.value { _ = saves.write("tags", "{records.last_tag}") }
}

// Full storage still takes a save that happens to shrink the book. The wreck's new work couldn't
// then be saved, so moving or reopening one, or renaming its place, is refused too. Discarding one
// isn't, as that makes room.
fn check_for_room() {
  if not saves.has_room(room_for_a_case) { fail Refusal.not_saved }
}

// Saves a change that takes a wreck off the bench. `work` is that wreck's case.
fn save_move<R: Owned>(work: Case, make_move: fn(edit Book) -> R fails Refusal) -> R {
  check_for_room()
  save(records => {
    if not records.catch_up(work) { fail Refusal.case_changed }
    make_move(edit records)
  })
}

pub fn shelve(work: Case, today: Date, practice: Wreck?) -> Int {
  save_move(work, records => records.shelve(today, practice: practice))
}

pub fn put_on_bench(number: Int, work: Case, today: Date) -> Int? {
  save_move(work, records => records.put_on_bench(number, today))
}

pub fn close(work: Case, bike: Bike, today: Date) -> Int {
  save_move(work, records => records.close(bike, today))
}

pub fn discard(entry: Entry) { save(records => records.discard(entry)) }

pub fn reopen(entry: Entry) {
  check_for_room()
  save(records => records.reopen(entry))
}

// `work` is the case on the bench, whose "Found at" may have been retyped since the book was saved.
pub fn rename_place(place: Str, new_name: PlaceName, work: Case) -> Int {
  check_for_room()
  save(records => {
    if work.evidence.tag is not none { _ = records.catch_up(work) }
    records.rename_place(place, new_name)
  })
}

pub fn report_again(original: Bike, last_dock: Name, lost_on: Date, today: Date) {
  save(records => records.report_again(original, last_dock, lost_on, today))
}

// `original` is the record as the form found it, or none for a new one.
pub fn save_bike(bike: Bike, original: Bike?, today: Date) {
  save(records => match original {
    some(before) => records.correct_bike(before, bike, today)
    none => records.report(bike, today)
  })
}

pub fn delete_bike(original: Bike) { save(records => records.delete_bike(original)) }

pub fn save_batch(batch: Batch, original: Batch?) {
  save(records => match original {
    some(before) => records.correct_batch(before, batch)
    none => records.add_batch(batch)
  })
}

pub fn delete_batch(original: Batch) { save(records => records.delete_batch(original)) }

pub fn restore(backup: Book, work: Case) {
  read_again()
  var records = copy @book
  records.restore(backup, work, @tags_given.value)
  if not @is_unreadable { return write(records) }

  // The damaged text is kept, in case someone can mend it.
  earlier = Storage.get(:local, "fleet.unread")
  if not Storage.set(:local, "fleet.unread", saves.read("fleet")) { fail Refusal.not_saved }

  write(records) catch refusal {
    _ = Storage.set(:local, "fleet.unread", earlier)
    fail refusal
  }
}
