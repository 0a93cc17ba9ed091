// All that a finding takes from the records, as plain values. A finding is drawn from these and its
// own case, so one that's kept doesn't follow the records.
import json { Json }
import time { Date }
import ./evidence { Evidence }
import ./features { Choice }
import ./fleet { Bike, Fleet }
import ./reasons { Clue, Reason, close_calls, reasons_for }

// Beyond this many, a sentence counts the bikes and doesn't name them.
const most_named = 5

pub type Plates = named(List<Int>) | counted(Int)

// A close call, as a finding tells of it.
pub data Leaning { clue: Clue, plates: Plates }

pub data Grounds { missing: Int, reasons: List<Reason>, leanings: List<Leaning> }

pub data NamedBike { bike: Bike, batch_name: Text, year: Int, parts: List<Choice> }

// A finding as it stood on the day that its case was closed.
pub data KeptFinding { day: Date, named: NamedBike, grounds: Grounds }

pub Plates is Json
pub Leaning is Json
pub Grounds is Json
pub NamedBike is Json
pub KeptFinding is Json

pub fn Plates.of(bikes: [Bike]) -> Plates {
  if bikes.size > most_named { :counted(bikes.size) } else { :named(bikes.map(bike => bike.plate)) }
}

pub fn Grounds.of(fleet: Fleet, evidence: Evidence) -> Grounds {
  Grounds {
    missing: fleet.missing().size,
    reasons: reasons_for(fleet, evidence),
    leanings: close_calls(fleet, evidence)
      .map(call => Leaning { clue: call.clue, plates: Plates.of(call.bikes) }),
  }
}

pub fn NamedBike.of(fleet: Fleet, bike: Bike) -> NamedBike {
  batch = fleet.batch_of(bike)
  NamedBike { bike, batch_name: batch.name, year: batch.year, parts: fleet.parts_of(bike) }
}
