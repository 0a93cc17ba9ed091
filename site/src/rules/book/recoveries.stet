// Closing a case on its bike, and the two ways in which that bike can be missing again.
part of book

// Marks the bike that the bench's finding names as recovered. Returns the number of the case's tag.
pub fn Book.close(edit self, bike: Bike, today: Date) -> Int {
  spec work = old @bench
  claim succeeds
    == (work.practice is none
      and work.evidence.fitting(old @fleet) == [bike]
      and fits_typed(work, bike)
      and bike.lost_on <= today)
  claim if fails { identical(self, old self) } else { same_but_for(old self, self, [result]) }
  claim if succeeds {
    @wrecks.get(result) is some(filed)
      and has_its_tag(old self, today, filed)
      and filed.case_as_closed() is some(as_closed)
      and is_filed_as(work, as_closed)
      and filed.state is :closed(kept)
      and kept.day == today
      and kept.named.bike == bike
  }

  claim @fleet.bikes.size == old @fleet.bikes.size
  claim every i, other in old @fleet.bikes {
    @fleet.bikes[i]
      == if succeeds and other == bike { Bike { ..bike, recovered_on: today } } else { other }
  }

  if @bench.practice is not none { fail Refusal.no_real_work }
  if @bench.evidence.verdict(@fleet) != Verdict.identified(bike) { fail Refusal.finding_changed }
  case = with_typed_scrap(@bench, bike).tagged(@next_tag(today))
  finding = KeptFinding {
    day: today,
    named: NamedBike.of(@fleet, bike),
    grounds: @grounds(case.evidence),
  }

  @fleet.recover(bike.plate, today)
  @file(Entry.closed(case, finding))
}

// `bike` fits the scraps that have been added, and has to fit the one in the field too.
fn with_typed_scrap(work: Case, bike: Bike) -> Case {
  proved require work.evidence.allows_number(bike.number())
  claim succeeds == fits_typed(work, bike)
  claim if succeeds {
    is_filed_as(work, result)
      and result.evidence.tag == work.evidence.tag
      and result.practice == work.practice
      and result.draft.typed.is_blank()
      and result.evidence.allows_number(bike.number())
  }

  var case = copy work
  if not case.settle_draft() { fail Refusal.bad_scrap }
  if not case.evidence.allows_number(bike.number()) { fail Refusal.scrap_disagrees }
  case
}

// `entry` is the closed case as it was when the clerk was asked.
pub fn Book.reopen(edit self, entry: Entry) {
  spec tag = entry.tag().number
  claim succeeds == ((old @wrecks).get(tag) == entry and entry.state is :closed(_))
  claim if fails { identical(self, old self) } else { @is_shelved(tag) }
  claim same_but_for(old self, self, [tag]) and @fleet.bikes.size == old @fleet.bikes.size
  claim identical(@bench, old @bench)
  claim if succeeds {
    @wrecks.get(tag) is some(now)
      and now.place_today() == entry.place_today()
      and has_same_work((old @wrecks)[tag].case_today(), now.case_today())
  }

  claim every i, bike in old @fleet.bikes {
    is_undone = succeeds and entry.closed_on() == bike.plate
    @fleet.bikes[i] == if is_undone { Bike { ..bike, recovered_on: none } } else { bike }
  }

  number = entry.tag().number
  if @wrecks.get(number) != entry { fail Refusal.case_changed }
  plate = entry.closed_on() else fail Refusal.case_changed
  @wrecks[number] = Entry.open(@wrecks[number].case_today())
  @fleet.undo_recovery(plate)
}

pub fn Book.report_again(edit self, original: Bike, last_dock: Name, lost_on: Date, today: Date) {
  spec is_in_order = original.recovered_on is some(day) and day <= lost_on <= today
  spec again = Bike { ..original, last_dock, lost_on, recovered_on: none }
  claim succeeds == ((old @fleet).bikes.has(original) and is_in_order)
  claim if fails { identical(self, old self) }
  claim if succeeds { @fleet.bikes.has(again) }

  claim every bike in @fleet.bikes { bike == again or (old @fleet).bikes.has(bike) }

  claim every number, entry in old @wrecks {
    if succeeds and entry.closed_on() == original.plate {
      @wrecks.get(number) is some(now) and now.state is :history(_)
    } else {
      @wrecks.get(number) == entry
    }
  }

  if lost_on > today { fail Refusal.lost_in_future }
  recovered_on = original.recovered_on else fail Refusal.out_of_date
  if lost_on < recovered_on { fail Refusal.lost_too_early }
  closed = @closed_case(original.plate)
  @fleet.correct_bike(original, Bike { ..original, last_dock, lost_on, recovered_on: none })
  if closed is some(number) { @wrecks[number].turn_to_history() }
}
