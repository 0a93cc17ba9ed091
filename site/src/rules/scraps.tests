fn offset_of(typed: Str, place: Place) -> Int? { parse(typed, place).find_in("HB40718") }

test "a scrap is found only where its place allows" {
  expect offset_of("407", :anywhere) == 2
  expect offset_of("407", :start) is none and offset_of("407", :end) is none
  expect offset_of(" hb4 ", :start) == 0
  expect offset_of("18", :end) == 5
  expect offset_of("HB40718", :end) == 0
}

test "an unreadable character takes up exactly one position" {
  expect offset_of("4?7", :anywhere) == 2
  expect offset_of("4??7", :anywhere) is none
  expect offset_of("18?", :anywhere) is none
}

test "a worn character may be any of its readings" {
  expect offset_of("13/8/B", :end) == 5
  expect offset_of("13/B", :end) is none
}

test "the letters O and I are taken as digits" { expect offset_of("4o7I", :anywhere) == 2 }

test "a mistake is named" {
  expect parse(each("", " ", "??"), :anywhere) fails Mistake.nothing_legible
  expect parse("HB407181", :anywhere) fails Mistake.too_long
  expect parse(each("/3", "3/", "3//8", "?/3", "3/?"), :anywhere) fails Mistake.stray_slash
  expect parse(each("4 7", "4-7", "4*7", "4…7", "é"), :anywhere) fails Mistake.odd_character
}

expect parse("4?3/8", :end).describe() == "ends with 4 ? 3/8"
