// Moving wrecks between the bench and the shelf, and giving them their tags.
part of book

// Takes in the work that has been done at the bench. Returns false, and changes nothing, if that's
// of a wreck which has since left it.
pub fn Book.catch_up(edit self, work: Case) -> Bool {
  claim if result { identical(@bench, work) } else { identical(self, old self) }
  claim @fleet == old @fleet
  claim every number, entry in old @wrecks {
    (old @bench).tag_number() == number or identical(@wrecks.get(number), some(entry))
  }

  if work.number < @bench.number { return false }
  if work.evidence.tag is some(tag) {
    if @bench.evidence.tag != tag or work.practice is not none { return false }
    @wrecks[tag.number] = Entry.open(work)
  }

  @bench = work
  true
}

pub fn Book.caught_up(self, work: Case) -> Book {
  var current = copy self
  _ = current.catch_up(work)
  current
}

// Leaves the bench clear, or with a practice wreck. Returns the number of the shelved wreck's tag.
pub fn Book.shelve(edit self, today: Date, practice: PracticeWreck? = none) -> Int {
  spec work = old @bench
  claim succeeds == (work.has_work() and not is_mistyped(work))
  claim if fails { identical(self, old self) }
  claim if succeeds {
    @wrecks.get(result) is some(filed)
      and filed.state == :open
      and is_filed_as(work, filed.case_today())
      and has_its_tag(old self, today, filed)
  }

  claim if succeeds {
    same_but_for(old self, self, [result]) and not @bench.has_work()
  }

  claim @fleet == old @fleet

  if not @bench.has_work() { fail Refusal.no_real_work }
  var case = copy @bench
  if not case.settle_draft() { fail Refusal.bad_scrap }
  @file(Entry.open(case.tagged(@next_tag(today))), practice: practice)
}

fn Book.next_tag(self, today: Date) -> Tag { Tag { number: @last_tag + 1, day: today } }

// Moves the bench's wreck to the yard, as this entry.
fn Book.file(edit self, take entry: Entry, practice: PracticeWreck? = none) -> Int {
  proved require entry.tag().number == (@bench.tag_number() else (@last_tag + 1))
  proved require if entry.closed_on() is some(plate) {
    is_recovered(@fleet, plate) and @closed_case(plate) is none
  }

  proved require is_closed_fairly(@fleet, entry)

  number = entry.tag().number
  @wrecks[number] = entry
  @last_tag = max(@last_tag, number)
  @bench.start_over(practice)
  number
}

// Returns the number of the wreck that was shelved to make room, if one was.
pub fn Book.put_on_bench(edit self, number: Int, today: Date) -> Int? {
  spec work = old @bench
  spec is_waiting = (old @wrecks).get(number) is some(entry)
    and entry.state == :open
    and work.tag_number() != number
  claim succeeds == (is_waiting and not (work.has_work() and is_mistyped(work)))
  claim if fails { identical(self, old self) }
  claim if succeeds {
    (old @wrecks).get(number) is some(left)
      and left.state == :open
      and has_same_work(left.case_today(), @bench)
      and @bench.found_at == left.place_today()
  }

  claim if succeeds {
    match result {
      some(other) => @wrecks.get(other) is some(filed)
        and filed.state == :open
        and is_filed_as(work, filed.case_today())
        and has_its_tag(old self, today, filed)
        and same_but_for(old self, self, [number, other])
      none => not work.has_work() and same_but_for(old self, self, [number])
    }
  }

  claim @fleet == old @fleet

  if not @is_shelved(number) { fail Refusal.case_changed }
  shelved = if @bench.has_work() { some(@shelve(today)) } else { none }
  @bench = @wrecks[number].case_today().following(@bench)
  @wrecks[number] = Entry.open(@bench)
  shelved
}

// `entry` is the wreck as it was when the clerk was asked.
pub fn Book.discard(edit self, entry: Entry) {
  spec tag = entry.tag().number
  claim succeeds
    == ((old @wrecks).get(tag) == entry and entry.state == :open and @bench.tag_number() != tag)
  claim if fails { identical(self, old self) } else { not @wrecks.has(tag) }
  claim same_but_for(old self, self, [tag])
    and @fleet == old @fleet
    and identical(@bench, old @bench)

  number = entry.tag().number
  if @wrecks.get(number) != entry or not @is_shelved(number) { fail Refusal.case_changed }
  _ = @wrecks.swap_remove(number)
}
