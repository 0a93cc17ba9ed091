// The fleet's records and the yard, and each change that can be made to them.
import time { Date }
import ./rules/book { Book }
import ./rules/cases { Case }
import ./rules/entries { Entry }
import ./rules/fleet { Batch, Bike, Fleet, Name }
import ./rules/places { PlaceName }
import ./rules/practice_wrecks { PracticeWreck }
import ./rules/refusals { Refusal }
import ./saves

// Enough for a case and its kept finding, in characters.
const room_for_a_case = 2000

pub live book = saves.book
pub live fleet = @book.fleet
pub live is_unreadable = saves.is_book_unreadable

// A change is either saved or refused, so the page never goes by records that a reload would lose.
fn save<R: Owned, E>(make_change: fn(edit Book) -> R fails E) -> R fails E | Refusal {
  saves.refresh_book()
  if @is_unreadable { fail Refusal.unreadable }
  var records = copy @book
  outcome = make_change(edit records)
  saves.write_book(records)
  outcome
}

// Full storage still takes a save that happens to shrink the book. The wreck's new work couldn't
// then be saved, so moving or reopening one, or renaming its place, is refused too. Discarding one
// isn't, as that makes room.
fn check_for_room() {
  if not saves.has_room(room_for_a_case) { fail Refusal.not_saved }
}

// Saves a change that takes a wreck off the bench. `work` is that wreck's case.
fn save_move<R: Owned>(work: Case, make_move: fn(edit Book) -> R fails Refusal) -> R {
  check_for_room()
  save(records => {
    if not records.catch_up(work) { fail Refusal.case_changed }
    make_move(edit records)
  })
}

pub fn shelve(work: Case, today: Date, practice: PracticeWreck?) -> Int {
  save_move(work, records => records.shelve(today, practice: practice))
}

pub fn put_on_bench(number: Int, work: Case, today: Date) -> Int? {
  save_move(work, records => records.put_on_bench(number, today))
}

pub fn close(work: Case, bike: Bike, today: Date) -> Int {
  save_move(work, records => records.close(bike, today))
}

pub fn discard(entry: Entry) { save(records => records.discard(entry)) }

pub fn reopen(entry: Entry) {
  check_for_room()
  save(records => records.reopen(entry))
}

// `work` is the case on the bench, whose "Found at" may have been retyped since the book was saved.
pub fn rename_place(place: Str, new_name: PlaceName, work: Case) -> Int {
  check_for_room()
  save(records => {
    if work.evidence.tag is not none { _ = records.catch_up(work) }
    records.rename_place(place, new_name)
  })
}

pub fn report_again(original: Bike, last_dock: Name, lost_on: Date, today: Date) {
  save(records => records.report_again(original, last_dock, lost_on, today))
}

// `original` is the record as the form found it, or none for a new one.
pub fn save_bike(bike: Bike, original: Bike?, today: Date) {
  save(records => match original {
    some(before) => records.correct_bike(before, bike, today)
    none => records.report(bike, today)
  })
}

pub fn delete_bike(original: Bike) { save(records => records.delete_bike(original)) }

pub fn save_batch(batch: Batch, original: Batch?) {
  save(records => match original {
    some(before) => records.correct_batch(before, batch)
    none => records.add_batch(batch)
  })
}

pub fn delete_batch(original: Batch) { save(records => records.delete_batch(original)) }

pub fn restore(backup: Book, work: Case) {
  saves.refresh_book()
  var records = copy @book
  records.restore(backup, work, saves.tags_given)
  if @is_unreadable { saves.write_over_damaged_book(records) } else { saves.write_book(records) }
}
