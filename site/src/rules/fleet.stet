// The depot's records: how each batch was built, and which bikes have gone missing.
import json { Json }
import time { Date }
import ./features { Choice, Feature, premise }
import ./refusals { Refusal }

pub type Code = Text
  where it.size == 2 and it.bytes.all(is_stamp_letter), "Use two letters, other than I and O."

pub type Serial = Text
  where it.size == 5 and it.bytes.all(byte => byte.is_digit()), "Use five digits."

pub type Plate = Int where it >= 1, "Use a whole number from 1 up."
pub type Name = Text where not it.is_blank(), "Enter a name."

fn is_stamp_letter(byte: u8) -> Bool { byte is 'A'..='Z' and byte != 'I' and byte != 'O' }

pub data Batch { key code: Code, name: Name, year: Int, built: List<Choice> }
  where is_complete(built), "needs one choice for each feature that applies to it"

pub data Bike {
  key plate: Plate,
  batch: Code,
  serial: Serial,
  lost_on: Date,
  last_dock: Name,
  // The bolt-ons that the workshop is known to have fitted in place of the batch's own.
  refits: List<Choice> = [],
  recovered_on: Date? = none,
}

pub type Fleet { pub readonly batches: List<Batch>, pub readonly bikes: List<Bike> }
  // allow(slow-guard): A fleet has dozens of batches.
  claim every later in 0..@batches.size {
    every earlier in 0..later { @batches[earlier].code != @batches[later].code }
  }
  // allow(slow-guard): The register is typed in by hand, so it has hundreds of bikes.
  claim every later in 0..@bikes.size {
    every earlier in 0..later { are_distinct(@bikes[earlier], @bikes[later]) }
  }
  // allow(slow-guard): Both lists are short, as above.
  claim every bike in @bikes {
    any batch in @batches { batch.code == bike.batch }
  }
  claim every method except [add_batch, correct_batch, delete_batch] { @batches == old @batches }
  claim every method except [report, recover, undo_recovery, delete_bike, correct_bike] {
    @bikes == old @bikes
  }
  // This isn't a `where` on Bike, or one such record would make a whole saved fleet unreadable.
  claim every method {
    every bike in @bikes { (old @bikes).has(bike) or not bike.is_back_too_early() }
  }

pub Batch is Json
pub Bike is Json
pub Fleet is Json

// Whether a bike that's built with these choices has this feature at all.
pub fn has_feature(built: [Choice], feature: Feature) -> Bool {
  built.has(premise(feature) else return true)
}

pub fn is_complete(built: [Choice]) -> Bool {
  Feature.all.all(feature => {
    wanted = if has_feature(built, feature) { 1 } else { 0 }
    built.count(choice => choice.feature == feature) == wanted
  })
}

// One choice for each feature that applies, which is the latest pick or else the feature's first.
pub fn completed(picks: [Choice]) -> List<Choice> {
  tested claim is_complete(result)

  all = Feature.all.map(
    feature => picks.last_where(pick => pick.feature == feature) else feature.choices()[0]
  )
  all.filter(choice => has_feature(all, choice.feature))
}

fn are_distinct(a: Bike, b: Bike) -> Bool {
  a.plate != b.plate and (a.batch != b.batch or a.serial != b.serial)
}

pub fn Bike.number(self) -> Text {
  claim result.size == 7 and result.bytes == @batch.bytes + @serial.bytes

  "{@batch}{@serial}"
}

pub fn Bike.is_missing(self) -> Bool { @recovered_on is none }

pub fn Bike.is_back_too_early(self) -> Bool { @recovered_on is some(day) and day < @lost_on }

pub fn Fleet.of(batches: [Batch], bikes: [Bike]) -> Fleet {
  var fleet = Fleet { batches: [], bikes: [] }
  for batch in batches { fleet.add_batch(batch) }
  for bike in bikes { fleet.report(bike) }
  fleet
}

pub fn Fleet.missing(self) -> List<Bike> {
  claim result == @bikes.filter(bike => bike.recovered_on is none)

  @bikes.filter(bike => bike.is_missing())
}

pub fn Fleet.batch_of(self, bike: Bike) -> read Batch {
  claim @batches.has(result) and result.code == bike.batch

  @batches.first_where(batch => batch.code == bike.batch) else panic("every bike has a batch")
}

// What the bike had when it was last seen, as far as the records know.
pub fn Fleet.parts_of(self, bike: Bike) -> List<Choice> {
  @batch_of(bike).built.map(original => {
    if original.feature.is_welded { return original }
    bike.refits.last_where(refit => refit.feature == original.feature) else original
  })
}

pub fn Fleet.welded_like(self, built: [Choice]) -> List<Batch> {
  @batches.filter(batch => batch.built.all(part => not part.feature.is_welded or built.has(part)))
}

pub fn Fleet.has_bikes_from(self, code: Str) -> Bool { @bikes.any(bike => bike.batch == code) }

pub fn Fleet.add_batch(edit self, batch: Batch) {
  claim fails == any other in old @batches { other.code == batch.code }
  claim if fails { identical(self, old self) } else { @batches == old @batches + [batch] }

  if @batches.any(other => other.code == batch.code) { fail Refusal.code_taken }
  @batches.push(batch)
}

// A batch keeps its letters, since they're stamped on its bikes.
pub fn Fleet.correct_batch(edit self, original: Batch, corrected: Batch) {
  claim succeeds == (old @batches).has(original)
  claim @batches.size == old @batches.size
  claim every i, batch in old @batches {
    @batches[i] == if batch == original { Batch { ..corrected, code: batch.code } } else { batch }
  }

  index = @batches.find(original) else fail Refusal.out_of_date
  @batches[index] = Batch { ..corrected, code: original.code }
}

pub fn Fleet.delete_batch(edit self, original: Batch) {
  spec is_in_use = any bike in old @bikes { bike.batch == original.code }
  claim succeeds == ((old @batches).has(original) and not is_in_use)
  claim every batch: Batch {
    @batches.has(batch) == ((old @batches).has(batch) and (fails or batch != original))
  }

  if @has_bikes_from(original.code) { fail Refusal.batch_in_use }
  index = @batches.find(original) else fail Refusal.out_of_date
  _ = @batches.remove(index)
}

// Whether the register's rules allow this record, as a new one or in place of `original`.
pub spec fn Fleet.can_take(self, bike: Bike, original: Bike?) -> Bool {
  has_batch = any batch in @batches { batch.code == bike.batch }
  is_unique = every other in @bikes { original == other or are_distinct(other, bike) }
  has_batch and is_unique and not bike.is_back_too_early()
}

pub fn Fleet.report(edit self, bike: Bike) {
  claim succeeds == (old self).can_take(bike, none)
  claim if fails { identical(self, old self) } else { @bikes == old @bikes + [bike] }

  if bike.is_back_too_early() { fail Refusal.back_too_early }
  if not @batches.any(batch => batch.code == bike.batch) { fail Refusal.no_such_batch }
  if @bikes.any(other => other.plate == bike.plate) { fail Refusal.plate_taken }
  if @bikes.any(other => other.batch == bike.batch and other.serial == bike.serial) {
    fail Refusal.number_taken
  }

  @bikes.push(bike)
}

pub fn Fleet.recover(edit self, plate: Int, day: Date) {
  claim fails == any bike in old @bikes { bike.plate == plate and day < bike.lost_on }
  claim @bikes.size == old @bikes.size
  claim every i, bike in old @bikes {
    @bikes[i]
      == if succeeds and bike.plate == plate { Bike { ..bike, recovered_on: day } } else { bike }
  }

  index = @bikes.find_where(bike => bike.plate == plate) else return
  if day < @bikes[index].lost_on { fail Refusal.closed_too_early }
  @bikes[index].recovered_on = day
}

pub fn Fleet.undo_recovery(edit self, plate: Int) {
  claim @bikes.size == old @bikes.size
  claim every i, bike in old @bikes {
    @bikes[i] == if bike.plate == plate { Bike { ..bike, recovered_on: none } } else { bike }
  }

  index = @bikes.find_where(bike => bike.plate == plate) else return
  @bikes[index].recovered_on = none
}

pub fn Fleet.delete_bike(edit self, original: Bike) {
  claim succeeds == (old @bikes).has(original)
  claim every bike: Bike {
    @bikes.has(bike) == ((old @bikes).has(bike) and bike != original)
  }

  index = @bikes.find(original) else fail Refusal.out_of_date
  _ = @bikes.remove(index)
}

pub fn Fleet.correct_bike(edit self, original: Bike, corrected: Bike) {
  claim succeeds == ((old @bikes).has(original) and (old self).can_take(corrected, original))
  claim if fails { identical(self, old self) }
  claim if succeeds {
    every bike: Bike {
      @bikes.has(bike) == (bike == corrected or (old @bikes).has(bike) and bike != original)
    }
  }

  var changed = copy self
  changed.delete_bike(original)
  changed.report(corrected)
  self = changed
}
