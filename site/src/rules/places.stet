// The places where wrecks are found, which are typed by hand.
import unicode

pub type PlaceName = Text where not it.is_blank(), "Give the place a name."

// Spaces at either end don't count, and a blank isn't a place.
pub fn place_named(typed: Str) -> Text? {
  if typed.is_blank() { none } else { unicode.trim(typed).text() }
}

// Each spelling once, with those that only differ in their capitals side by side.
pub fn spellings(typed: [Text]) -> List<Text> {
  claim every place: Text {
    result.has(place) == any text in typed { place_named(text) == place }
  }

  var places = List<Text>()
  for place in Set.of(typed.filter_map(text => place_named(text))) { places.push(place) }
  places.sorted_by(place => (unicode.lower(place), place))
}

expect spellings([]) == [] and spellings(["", "  ", "\u{a0}", "\u{200b}"]) == []

expect spellings(["Lock Nine", "lock 9", " Lock 9 ", "Lock 90", "Lock 9\u{a0}", "Lock  9"])
  == ["Lock  9", "Lock 9", "lock 9", "Lock 90", "Lock Nine"]
