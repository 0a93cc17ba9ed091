// Changes to the fleet's records. The book adds two rules to the fleet's own: a new date has to
// have come, and a closed case locks its bike.
part of book

pub fn Book.report(edit self, bike: Bike, today: Date) {
  claim succeeds == ((old @fleet).can_take(bike, none) and is_dated_by(today, bike, none))
  claim if fails { identical(self, old self) } else { @fleet.bikes == old @fleet.bikes + [bike] }

  check_dates(bike, none, today)
  @fleet.report(bike)
}

pub fn Book.correct_bike(edit self, original: Bike, corrected: Bike, today: Date) {
  spec is_sound = (old @fleet).bikes.has(original)
    and (old @fleet).can_take(corrected, original)
    and is_dated_by(today, corrected, original)
  claim if succeeds { is_sound } else { not is_sound or @closed_case(original.plate) is not none }
  claim every bike in @fleet.bikes { bike == corrected or (old @fleet).bikes.has(bike) }
  claim if fails { identical(self, old self) }
  claim if succeeds and @closed_case(original.plate) is not none {
    (corrected.plate, corrected.batch, corrected.serial, corrected.recovered_on)
      == (original.plate, original.batch, original.serial, original.recovered_on)
  }

  check_dates(corrected, original, today)
  is_same_recovery = corrected.plate == original.plate
    and corrected.number() == original.number()
    and corrected.recovered_on == original.recovered_on
  if not is_same_recovery and @closed_case(original.plate) is some(tag) {
    fail Refusal.locked_by_case(tag)
  }

  @fleet.correct_bike(original, corrected)
}

// An older save or a backup may have a date that hasn't come. Its record can still be corrected.
fn check_dates(bike: Bike, original: read Bike?, today: Date) {
  if bike.lost_on > today and original?.lost_on != bike.lost_on { fail Refusal.lost_in_future }
  if bike.recovered_on is some(day) and day > today and original?.recovered_on != day {
    fail Refusal.back_in_future
  }
}

pub fn Book.delete_bike(edit self, original: Bike) {
  claim succeeds == ((old @fleet).bikes.has(original) and @closed_case(original.plate) is none)

  if @closed_case(original.plate) is some(tag) { fail Refusal.locked_by_case(tag) }
  @fleet.delete_bike(original)
}

pub fn Book.add_batch(edit self, batch: Batch) { @fleet.add_batch(batch) }

pub fn Book.correct_batch(edit self, original: Batch, corrected: Batch) {
  @fleet.correct_batch(original, corrected)
}

pub fn Book.delete_batch(edit self, original: Batch) { @fleet.delete_batch(original) }
