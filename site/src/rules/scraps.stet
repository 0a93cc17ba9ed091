// Scraps of a frame number: reading what the clerk typed, and matching it against a whole number.
import json { Json }

// A frame number is a batch's two letters and then five digits.
pub const number_size = 7

// One stamped character. A worn one may be any of several.
pub type Mark = unreadable | one_of(Text)

// Where a scrap sits in the number.
pub table Alignment | label: Str         | phrase: Str {
  anywhere          | "Can't tell where" | "contains"
  start             | "At the start"     | "starts with"
  end               | "At the end"       | "ends with"
}

pub data Scrap { marks: List<Mark>, alignment: Alignment }

pub Mark is Json
pub Alignment is Json
pub Scrap is Json { alignment as "place" }

pub fn Mark.allows(self, character: u8) -> Bool {
  match self {
    :unreadable => true
    :one_of(readings) => readings.bytes.has(character)
  }
}

// Whether the scrap could be the part of `number` that begins at `offset`.
pub fn Scrap.fits_at(self, number: Str, offset: Int) -> Bool {
  claim result == is_read_from(self, number, offset)

  last_offset = number.size - @marks.size
  is_aligned = match @alignment {
    :anywhere => true
    :start => offset == 0
    :end => offset == last_offset
  }

  if not (is_aligned and 0 <= offset <= last_offset) { return false }
  for i, mark in @marks {
    if not mark.allows(number[offset + i]) { return false }
  }

  true
}

// The first offset at which the scrap fits.
pub fn Scrap.find_in(self, number: Str) -> Int? {
  claim (result is not none) == any offset in 0..=number.size { is_read_from(self, number, offset) }

  for offset in 0..=number.size {
    if @fits_at(number, offset) { return offset }
  }

  none
}

// Whether one of the scrap's legible characters lies on this position, where it first fits.
pub fn Scrap.covers(self, number: Str, position: Int) -> Bool {
  offset = @find_in(number) else return false
  @marks.get(position - offset) is some(:one_of(_))
}

// What it means for a clerk to have read a scrap correctly.
pub spec fn is_read_from(scrap: Scrap, number: Str, offset: Int) -> Bool {
  0 <= offset
    and offset + scrap.marks.size <= number.size
    and (scrap.alignment != :start or offset == 0)
    and (scrap.alignment != :end or offset + scrap.marks.size == number.size)
    and every i, mark in scrap.marks {
      if mark is :one_of(readings) { readings.bytes.has(number[offset + i]) }
    }
}

pub table Mistake | message: Str {
  nothing_legible | "Type at least one letter or digit that you can read."
  too_long        | "A frame number has only seven characters."
  stray_slash     | "A slash goes between two readings of one character, as in 3/8."
  odd_character   | "Use only letters, digits, ? and /. For a gap of unknown length, add two scraps."
}

// Reads a scrap such as "4?3/8", which is a 4, an unreadable character, and then a 3 or an 8.
// A space or a dash may be meant as a gap, and closing that up could rule out the true bike. So
// both are refused.
pub fn parse(typed: Str, alignment: Alignment) -> Scrap {
  var marks = List<Mark>(), follows_slash = false
  for character in typed.trim().upper_ascii().bytes {
    match character {
      '?' | '/' if follows_slash => fail Mistake.stray_slash
      '?' => marks.push(:unreadable)
      '/' => follows_slash = true
      '0'..='9' | 'A'..='Z' => {
        earlier = if follows_slash { last_readings(edit marks) } else { "" }
        marks.push(:one_of("{earlier}{Char(as_stamped(character))}"))
        follows_slash = false
      }
      else => fail Mistake.odd_character
    }
  }

  if follows_slash { fail Mistake.stray_slash }
  if marks.size > number_size { fail Mistake.too_long }
  if marks.all(mark => mark is :unreadable) { fail Mistake.nothing_legible }
  Scrap { marks, alignment }
}

fn last_readings(edit marks: List<Mark>) -> Text {
  some(:one_of(readings)) = marks.pop() else fail Mistake.stray_slash
  readings
}

// No frame is stamped with the letter O or I, so whoever types one has seen a digit.
table as_stamped(character: u8) -> u8 {
  'O'  => '0'
  'I'  => '1'
  else => character
}

pub fn Mark.text(self) -> Text {
  match self {
    :unreadable => "?"
    :one_of(readings) => readings.bytes.map(reading => "{Char(reading)}").join("/")
  }
}

pub fn Scrap.describe(self) -> Text {
  "{@alignment.phrase} {@marks.map(mark => mark.text()).join(" ")}"
}
