// What a finding says besides its verdict: how it got there, and what's still in doubt.
import ./evidence { Evidence }
import ./features { Choice, Feature }
import ./fleet { Bike, Fleet }
import ./scraps { Scrap, number_size }

// A piece of firm evidence.
pub type Clue = weld(Choice) | scrap(Scrap)

// What a clue did to the list of missing bikes, after the clues before it.
pub data Reason { clue: Clue, ruled_out: Int, left: Int }

// The bikes that nothing keeps out but this clue, along with its follow-up if it has one.
pub data CloseCall { clue: Clue, bikes: List<Bike> }

pub fn Clue.describe(self) -> Text {
  match self {
    :weld(choice) => "{choice.feature.title}: {choice.label.lower_ascii()}"
    :scrap(scrap) => "Frame number {scrap.describe()}"
  }
}

fn Clue.fits(self, fleet: Fleet, bike: Bike) -> Bool {
  match self {
    :weld(choice) => fleet.batch_of(bike).built.has(choice)
    :scrap(scrap) => scrap.find_in(bike.number()) is not none
  }
}

pub fn clues(evidence: Evidence) -> List<Clue> {
  claim every choice: Choice {
    result.has(:weld(choice)) == (choice.feature.is_welded and evidence.answers.shows(choice))
  }

  claim every scrap: Scrap { result.has(:scrap(scrap)) == evidence.scraps.has(scrap) }

  welds = evidence.answers.seen().filter(choice => choice.feature.is_welded)
  welds.map(choice => Clue.weld(choice)) + evidence.scraps.map(scrap => Clue.scrap(scrap))
}

pub fn reasons_for(fleet: Fleet, evidence: Evidence) -> List<Reason> {
  var bikes = fleet.missing(), reasons = List<Reason>()
  for clue in clues(evidence) {
    before = bikes.size
    bikes.retain(bike => clue.fits(fleet, bike))
    reasons.push(Reason { clue, ruled_out: before - bikes.size, left: bikes.size })
  }

  reasons
}

pub fn close_calls(fleet: Fleet, evidence: Evidence) -> List<CloseCall> {
  clues(evidence).filter_map(clue => {
    bikes = without(evidence, clue).fitting(fleet).filter(bike => not clue.fits(fleet, bike))
    if bikes.is_empty() { none } else { CloseCall { clue, bikes } }
  })
}

fn without(evidence: Evidence, clue: Clue) -> Evidence {
  match clue {
    :weld(choice) => evidence.after(:cant_tell(choice.feature))
    :scrap(scrap) => Evidence {
      ..evidence,
      scraps: evidence.scraps.filter(other => other != scrap),
    }
  }
}

// The welded features that would tell some of these bikes from the rest.
pub fn differing_welds(fleet: Fleet, bikes: [Bike]) -> List<Feature> {
  in_use = Set.of(bikes.flat_map(bike => fleet.batch_of(bike).built))
  Feature.all.filter(feature => {
    feature.is_welded and feature.choices().count(choice => in_use.has(choice)) > 1
  })
}

// Likewise for the positions in their frame numbers, counting from 1.
pub fn differing_positions(bikes: [Bike]) -> List<Int> {
  numbers = bikes.map(bike => bike.number())
  List.filled_by(number_size, i => i + 1).filter(position => {
    numbers.any(number => number[position - 1] != numbers[0][position - 1])
  })
}
