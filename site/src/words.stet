import ./rules/findings { Mention, Plates }

// Joins items as a sentence would.
pub fn listed(items: [Text]) -> Text {
  if items.size < 2 { return items.join("") }
  "{items[..items.size - 1].join(", ")} and {items[items.size - 1]}"
}

pub fn tag_name(number: Int) -> Text { "W{number}" }

// `plates` are those of the missing bikes that fit.
pub fn headline(plates: [Int]) -> Text {
  match plates {
    [] => "No missing bike fits"
    [only] => "This is bike {only}"
    else => "It could be any of {plates.size} bikes"
  }
}

pub fn describe_plates(plates: Plates) -> Text {
  match plates {
    :named([only]) => "bike {describe_mention(only)}"
    :named(several) => "bikes {listed(several.map(describe_mention))}"
    :counted(count) => "{count} bikes"
  }
}

fn describe_mention(mention: Mention) -> Text {
  tag = mention.tag else return "{mention.plate}"
  "{mention.plate} ({tag_name(tag)})"
}

pub fn describe_rivals(tags: [Int]) -> Text {
  "The same bike is named by {listed(tags.map(tag_name))}."
}

expect listed([]) == "" and listed(["a"]) == "a"
expect listed(["a", "b", "c"]) == "a, b and c"
