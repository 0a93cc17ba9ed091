import random
import ./depots { pick }
import ./fleet { Code }

fn offset_of(typed: Str, alignment: Alignment) -> Int? {
  parse(typed, alignment).find_in("HB40718")
}

test "a scrap is found only where its alignment allows" {
  expect offset_of("407", :anywhere) == 2
  expect offset_of("407", :start) is none and offset_of("407", :end) is none
  expect offset_of(" hb4 ", :start) == 0
  expect offset_of("18", :end) == 5
  expect offset_of("HB40718", :end) == 0
}

test "an unreadable character takes up exactly one position" {
  expect offset_of("4?7", :anywhere) == 2
  expect offset_of("4??7", :anywhere) is none
  expect offset_of("18?", :anywhere) is none
}

test "a worn character may be any of its readings" {
  expect offset_of("13/8/B", :end) == 5
  expect offset_of("13/B", :end) is none
}

test "the letters O and I are taken as digits" { expect offset_of("4o7I", :anywhere) == 2 }

test "a mistake is named" {
  expect parse(each("", " ", "??"), :anywhere) fails Mistake.nothing_legible
  expect parse("HB407181", :anywhere) fails Mistake.too_long
  expect parse(each("/3", "3/", "3//8", "?/3", "3/?"), :anywhere) fails Mistake.stray_slash
  expect parse(each("4 7", "4-7", "4*7", "4…7", "é"), :anywhere) fails Mistake.odd_character
}

expect parse("4?3/8", :end).describe() == "ends with 4 ? 3/8"

// What's stamped, and each way that a clerk might type it.
fn spellings() -> List<(Text, Text)> {
  stamped = "0123456789ABCDEFGHJKLMNPQRSTUVWXYZ".bytes.map(byte => "{Char(byte)}")
  stamped.flat_map(character => [(character, character), (character, character.lower_ascii())])
    + [("0", "O"), ("0", "o"), ("1", "I"), ("1", "i")]
}

test "a scrap has a mark for each character that's typed, with every reading of it" (
  seed: Int,
  alignment: Alignment,
) {
  var rng = random.new(seed), typed = "", marks = List<Mark>()
  for _ in 0..rng.below(9) {
    readings = List.filled_by(rng.below(4), _ => pick(spellings(), edit rng))
    if readings.is_empty() {
      typed.add("?")
      marks.push(:unreadable)
    } else {
      typed.add(readings.map(((_, spelling)) => spelling).join("/"))
      marks.push(:one_of(readings.map(((stamped, _)) => stamped).join("")))
    }
  }

  if marks.size > 7 {
    expect parse(typed, alignment) fails Mistake.too_long
  } else if typed == "?".repeat(marks.size) {
    expect parse(typed, alignment) fails Mistake.nothing_legible
  } else {
    expect parse(typed, alignment) == Scrap { marks, alignment }
  }
}

test "whatever letters a batch may have, typing them finds its bikes" {
  for byte in 0..128 {
    code = Code.of("A{Char(u8(byte))}") else continue
    expect parse(code, :start).find_in("{code}12345") == 0
  }
}

test "a scrap is saved in the form that older saves and backups have" {
  saved = `{"marks":[{"one_of":"38"},"unreadable"],"place":"end"}`
  expect json.encode(parse("3/8?", :end)) == saved
  expect json.decode_strict<Scrap>(saved) == parse("3/8?", :end)
}
