// All that a finding takes from the records, as plain values. A finding is drawn from these and its
// own case, so one that's kept doesn't follow the records.
import json { Json }
import time { Date }
import ./features { Choice }
import ./fleet { Bike, Fleet }
import ./reasons { Clue, Reason }

// Beyond this many, a sentence counts the bikes and doesn't name them.
const most_named = 5

// A bike's plate, and the number of its closed case if it has one.
pub data Mention { plate: Int, tag: Int? = none }

pub type Plates = named(List<Mention>) | counted(Int)

// A close call, as a finding tells of it.
pub data Leaning { clue: Clue, plates: Plates }

pub data Grounds {
  missing: Int,
  reasons: List<Reason>,
  leanings: List<Leaning>,
  already_recovered: Plates,
  // The tags of the other open wrecks that name the same bike.
  rivals: List<Int>,
}

pub data NamedBike { bike: Bike, batch_name: Text, year: Int, parts: List<Choice> }

// A finding as it stood on the day that its case was closed.
pub data KeptFinding { day: Date, named: NamedBike, grounds: Grounds }

pub Mention is Json
pub Plates is Json
pub Leaning is Json
pub Grounds is Json
pub NamedBike is Json
pub KeptFinding is Json

pub fn Plates.of<T>(bikes: [T], mention: fn(T) -> Mention) -> Plates {
  if bikes.size > most_named { :counted(bikes.size) } else { :named(bikes.map(mention)) }
}

pub fn Plates.is_empty(self) -> Bool { self is :named([]) }

pub fn NamedBike.of(fleet: Fleet, bike: Bike) -> NamedBike {
  batch = fleet.batch_of(bike)
  NamedBike { bike, batch_name: batch.name, year: batch.year, parts: fleet.parts_of(bike) }
}
