// What a finding takes from the records and from the other wrecks.
part of book

pub fn Book.grounds(self, evidence: Evidence) -> Grounds {
  Grounds {
    missing: @fleet.missing().size,
    reasons: reasons_for(@fleet, evidence),
    leanings: close_calls(@fleet, evidence)
      .map(call => Leaning { clue: call.clue, plates: @plates(call.bikes) }),
    already_recovered: @plates(evidence.already_recovered(@fleet)),
    rivals: @rivals(evidence),
  }
}

// The tags of the other open wrecks that name the bike which this evidence names, in order.
pub fn Book.rivals(self, evidence: Evidence) -> List<Int> {
  [bike] = evidence.fitting(@fleet) else return []
  @wrecks.keys()
    .filter(number => {
      entry = @wrecks[number]
      entry.state is :open
        and evidence.tag?.number != number
        and entry.evidence().names(@fleet, bike)
    })
    .sorted()
}

fn Book.plates(self, bikes: [Bike]) -> Plates {
  Plates.of(bikes, bike => Mention { plate: bike.plate, tag: @closed_case(bike.plate) })
}
