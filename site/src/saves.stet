// Where the page's saves are kept. That's `:unsent`, the one area that outlasts a killed browser.
//
// Older builds used `:local`. A save of theirs is moved as the page opens. If the storage is too
// full even for that, it's read and written where it is until there's room.

// Left in place of a save that has moved. An older build can't read it, so a tab that still runs
// one locks itself, and doesn't pass the sample fleet off as the records.
const forwarding_note = "moved"

// A save takes a little more room in `:unsent`, which has longer keys.
const room_to_move = 200

// What a crash took is put back a moment after the page opens. Until then the saves may be old
// ones, which would name the wrong bike or give a tag again, so nothing is shown.
pub var is_ready = false

task open {
  // This comes first, since a crash can undo a move, and nothing is put back without room for it.
  for key in ["fleet", "case", "tags"] { move(key) }

  // A request for a file is answered after the putting back. test/killed_browser.py checks that.
  _ = await Storage.get_file("none")
  @is_ready = true
}

pub fn read(key: Str) -> Text? { Storage.get(:unsent, key) else Storage.get(:local, key) }

// Returns false, and changes nothing, if there's no room.
pub fn write(key: Str, text: Str) -> Bool {
  if unmoved(key) is none { return Storage.set(:unsent, key, text) }
  if not Storage.set(:local, key, text) { return false }
  move(key)
  true
}

pub fn has_room(characters: Size) -> Bool {
  fits = Storage.set(:local, "room", " ".repeat(characters))
  _ = Storage.set(:local, "room", none)
  fits
}

fn unmoved(key: Str) -> Text? {
  text = try Storage.get(:local, key)
  if text == forwarding_note or Storage.get(:unsent, key) is not none { none } else { text }
}

// The old copy goes first, since a large yard doesn't fit in the storage twice.
fn move(key: Str) {
  text = unmoved(key) else return
  if not has_room(room_to_move) { return }
  _ = Storage.set(:local, key, forwarding_note)
  if not Storage.set(:unsent, key, text) { _ = Storage.set(:local, key, text) }
}
