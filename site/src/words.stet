import ./rules/evidence { Verdict }
import ./rules/findings { Plates }

// Joins items as a sentence would.
pub fn listed(items: [Text]) -> Text {
  if items.size < 2 { return items.join("") }
  "{items[..items.size - 1].join(", ")} and {items[items.size - 1]}"
}

pub fn tag_name(number: Int) -> Text { "W{number}" }

pub fn headline(verdict: Verdict) -> Text {
  match verdict {
    :identified(bike) => "This is bike {bike.plate}"
    :uncertain(bikes) => "It could be any of {bikes.size} bikes"
    :no_match => "No missing bike fits"
  }
}

pub fn describe_plates(plates: Plates) -> Text {
  match plates {
    :named([plate]) => "bike {plate}"
    :named(several) => "bikes {listed(several.map(plate => "{plate}"))}"
    :counted(count) => "{count} bikes"
  }
}

expect listed([]) == "" and listed(["a"]) == "a"
expect listed(["a", "b", "c"]) == "a, b and c"
