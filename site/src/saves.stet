// All that the page keeps in the browser, and the only file that touches its storage.
//
// The saves are in `:unsent`, the one area that outlasts a killed browser. Older builds used
// `:local`. A save of theirs is moved as the page opens. If the storage is too full even for that,
// it's read and written where it is until there's room.
import json { Json }
import storage
import ./rules/book { Book }
import ./rules/cases { Case }
import ./rules/eelbrook { eelbrook }
import ./rules/refusals { Refusal }

// This held just the fleet before there was a yard. It kept its name so that those saves open.
const book_key = "fleet"

// The work on the wreck that's on the bench, as bench/casework.stet explains.
const case_key = "case"

// A spare copy of the book's last tag, so that none is reused even if the book can't be read.
const tags_key = "tags"

// A book that couldn't be read, in case someone can mend it. The page never reads this, so it stays
// in `:local`, where older builds left theirs. A new copy then replaces one of those.
const damaged_book_key = "fleet.unread"

// Left in place of a save that has moved. An older build can't read it, so a tab that still runs
// one locks itself, and doesn't pass the sample fleet off as the records.
const forwarding_note = "moved"

// A save takes a little more room in `:unsent`, which has longer keys.
const room_to_move = 200

// What a crash took is put back a moment after the page opens. Until then the saves may be old
// ones, which would name the wrong bike or give a tag again, so nothing is shown.
pub var is_ready = false

// What this tab wrote last, since a large book takes longer to read back than to save.
var last_written: (Text, Book)? = none

// These are outside `save`, as Stet only stops a key from changing if a slot has it as a constant.
live older_book = storage.slot(book_key, Book(eelbrook))
live older_case = storage.slot(case_key, Case())
live older_tags = storage.slot(tags_key, 0)

live book_save = save(book_key, @older_book, decode_book)
live case_save = save(case_key, @older_case, json.try_decode<Case>)
live tags_save = save(tags_key, @older_tags, json.try_decode<Int>)

pub live book = @book_save.value
pub live case = @case_save.value
pub live tags_given = @tags_save.value
pub live is_book_unreadable = @book_save.is_unreadable
pub live is_case_unreadable = @case_save.is_unreadable

// One saved value. An older build's stands in until it has been moved.
helper save<T: Json + Copy + Owned>(key: Str, older: storage.slot<T>, from_text: fn(Str) -> T?) {
  live current = storage.slot(key, older.value, from_text: from_text, area: :unsent)

  pub live value = @current.value
  pub live is_unreadable = @current.is_unreadable or @current.found is none and older.is_unreadable
  pub live has_failed = @current.has_failed

  pub fn change(make_change: pure fn(edit T)) { @current.change(make_change) }

  pub fn read_again() {
    older.read_again()
    @current.read_again()
  }
}

task open {
  // This comes first, since a crash can undo a move, and nothing is put back without room for it.
  for key in [book_key, case_key, tags_key] { move(key) }

  // A request for a file is answered after the putting back. test/killed_browser.py checks that.
  _ = await Storage.get_file("none")
  @is_ready = true
}

fn decode_book(text: Str) -> Book? {
  if @last_written is some((written, records)) and written == text { return records }
  json.try_decode<Book>(text)
}

// Takes in what another tab has just saved, which this one may not have heard of.
pub fn refresh_book() {
  @book_save.read_again()
  @tags_save.read_again()
}

// A slot whose own save fails holds on to that value, and stops following the other tabs. So the
// book's slots only read, and a write that fails leaves nothing to undo.
pub fn write_book(records: Book) {
  text = json.encode(records)
  if not write(book_key, text) { fail Refusal.not_saved }
  @last_written = (text, records)
  refresh_book()
  if records.last_tag > @tags_given { _ = write(tags_key, "{records.last_tag}") }
}

// Keeps a copy of the book that can't be read. If either doesn't fit, nothing changes.
pub fn write_over_damaged_book(records: Book) {
  earlier = Storage.get(:local, damaged_book_key)
  if not Storage.set(:local, damaged_book_key, read(book_key)) { fail Refusal.not_saved }
  write_book(records) catch refusal {
    _ = Storage.set(:local, damaged_book_key, earlier)
    fail refusal
  }
}

// Unlike a change to the book, one that can't be saved still counts in this tab, and waits for
// room.
pub fn change_case(make_change: pure fn(edit Case)) { @case_save.change(make_change) }

// Makes this tab's case the same as the saved one. Fails if it has work that still can't be saved.
pub fn sync_case() {
  // A slot tries its waiting save again with any change, even an empty one. With nothing waiting,
  // that would risk a failed save for nothing, and stop this tab following the others.
  if @case_save.has_failed {
    @case_save.change(_ => {})
  } else {
    @case_save.read_again()
  }

  if @case_save.has_failed { fail Refusal.not_saved }
}

pub fn has_room(characters: Size) -> Bool {
  fits = Storage.set(:local, "room", " ".repeat(characters))
  _ = Storage.set(:local, "room", none)
  fits
}

fn read(key: Str) -> Text? { Storage.get(:unsent, key) else Storage.get(:local, key) }

// Returns false, and changes nothing, if there's no room.
fn write(key: Str, text: Str) -> Bool {
  if unmoved(key) is none { return Storage.set(:unsent, key, text) }
  if not Storage.set(:local, key, text) { return false }
  move(key)
  true
}

fn unmoved(key: Str) -> Text? {
  text = try Storage.get(:local, key)
  if text == forwarding_note or Storage.get(:unsent, key) is not none { none } else { text }
}

// The old copy goes first, since a large yard doesn't fit in the storage twice.
fn move(key: Str) {
  text = unmoved(key) else return
  if not has_room(room_to_move) { return }
  _ = Storage.set(:local, key, forwarding_note)
  if not Storage.set(:unsent, key, text) { _ = Storage.set(:local, key, text) }
}
