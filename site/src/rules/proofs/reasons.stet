// The lemmas behind the claims in reasons.stet.
part of reasons

// The survivors of one more clue are those of the earlier clues that agree with it.
proof fn one_more_clue(earlier: [Clue], clue: Clue, all: [Clue], fleet: Fleet) {
  require all == earlier + [clue]
  claim survivors(all, fleet) == survivors(earlier, fleet).filter(bike => agrees(clue, fleet, bike))

  filter_twice(
    fleet.bikes,
    bike => survives(earlier, fleet, bike),
    bike => agrees(clue, fleet, bike),
    bike => survives(all, fleet, bike),
  )
}

proof fn filter_twice(
  bikes: [Bike],
  first: fn(Bike) -> Bool,
  second: fn(Bike) -> Bool,
  both: fn(Bike) -> Bool,
) {
  require every bike in bikes { both(bike) == (first(bike) and second(bike)) }
  claim bikes.filter(first).filter(second) == bikes.filter(both)

  if bikes.size > 0 { filter_twice(bikes[..bikes.size - 1], first, second, both) }
}

// Going clue by clue comes to the same as judging by all of the evidence at once.
proof fn clues_decide(fleet: Fleet, evidence: Evidence, bike: Bike) {
  require fleet.bikes.has(bike)

  spec all_agree = every clue: Clue {
    if is_firm(clue, evidence) { agrees(clue, fleet, bike) }
  }

  claim evidence.allows_bike(fleet, bike) == all_agree

  spec batch = fleet.batch_of(bike)

  prove every choice: Choice {
    agrees(:weld(choice), fleet, bike) == batch.built.has(choice)
  }

  prove every scrap in evidence.scraps { is_firm(:scrap(scrap), evidence) }
  prove if evidence.tag is some(tag) { is_firm(:tagged_on(tag.day), evidence) }
  if all_agree {
    prove evidence.allows_batch(batch)
    prove evidence.allows_number(bike.number())
  }
}
