// The yard book: every tagged wreck, along with the records and the bench. They're one value so
// that an action which touches several of them is saved whole.
import json { Json }
import time { Date }
import unicode
import ./cases { Case }
import ./evidence { Evidence, Tag, Verdict }
import ./findings { Grounds, KeptFinding, Leaning, Mention, NamedBike, Plates }
import ./fleet { Batch, Bike, Fleet, Name, Refusal }
import ./places { PlaceName, place_named, spellings }
import ./reasons { close_calls, reasons_for }
import ./scraps { Scrap }
import ./wrecks { Wreck }

// A closed case becomes history if its bike goes missing again.
pub type State = open | closed(KeptFinding) | history(KeptFinding)

pub data Entry {
  case: Case,
  state: State = :open,
  // A kept finding is drawn with its case, which can't change. So a new name for its place is here.
  renamed_to: Text? = none,
}
  where case.evidence.tag is not none and case.practice is none, "must be a real wreck with a tag",
    renamed_to is none or state is not :open, "must have its place in its case while it's open"

// The refusal of a change to a bike that has this closed case.
pub data Locked { tag: Int }

// Why a backup's wrecks can't go in a book.
pub type Flaw = repeated_tag(tag: Int) | two_closed_cases(plate: Int) | not_recovered(plate: Int)

pub type Book {
  pub readonly fleet: Fleet,
  // Each is under its tag's number. One that's on the bench stays here too.
  pub readonly wrecks: Map<Int, Entry> = Map(),
  pub readonly last_tag: Int = 0,
  pub readonly bench: Case = Case(),
}
  claim @last_tag >= 0
  claim every number, entry in @wrecks { entry.case.tag_number() == number and number <= @last_tag }
  claim if @bench.tag_number() is some(number) {
    @wrecks.get(number) is some(entry) and entry.case == @bench and entry.state == :open
  }
  // A bike has at most one closed case, and is recovered for as long as it has one.
  // allow(slow-guard): Cases are closed by hand, so there are hundreds.
  claim every one, entry in @wrecks {
    if entry.closed_on() is some(plate) {
      is_recovered(@fleet, plate)
        and every another, other in @wrecks { one == another or other.closed_on() != plate }
    }
  }
  // A new tag is always the one after the last, so none is reused.
  claim every method { @last_tag >= old @last_tag }
  // A kept finding never changes, and nor does the case that it's drawn with.
  claim every method except [reopen, restore] {
    every number, entry in old @wrecks {
      if entry.state is :closed(kept) | :history(kept) {
        @wrecks.get(number) is some(now)
          and identical(now.case, entry.case)
          and (now.state == entry.state or now.state == :history(kept))
      }
    }
  }
  // A change to the records touches no wreck's case.
  claim every method except [
    admit,
    catch_up,
    file,
    shelve,
    put_on_bench,
    discard,
    close,
    reopen,
    rename_place,
    restore,
  ] {
    identical(@bench, old @bench) and every number, entry in old @wrecks {
      @wrecks.get(number) is some(now) and identical(now.case, entry.case)
    }
  }
  // A case is only closed on a bike that fits all of its evidence, with no scrap left in the field.
  claim every method except [admit, restore] {
    every number, entry in @wrecks {
      (old @wrecks).get(number)?.state == entry.state or is_closed_fairly(@fleet, entry)
    }
  }
  // Only these put a date in a bike's record. Each but `restore` claims that its day has come.
  claim every method except [report, correct_bike, report_again, close, restore] {
    every bike in @fleet.bikes {
      any was in old @fleet.bikes { was == bike or (Bike { ..was, recovered_on: none }) == bike }
    }
  }

pub State is Json
pub Entry is Json

// Before there was a yard, only the fleet was saved.
pub Book is Json {
  is_saved = true
  version = 2
  fn upgrade(take old: Fleet) -> Book { Book { fleet: old } }
}

pub fn Book.new(fleet: Fleet) -> Book { Book { fleet } }

pub fn Book.of(fleet: Fleet, entries: [Entry], tags_given: Int) -> Book {
  var book = Book { fleet, last_tag: max(0, tags_given) }
  for entry in entries { book.admit(entry) }
  book
}

fn Book.admit(edit self, entry: Entry) {
  number = entry.tag().number
  if @wrecks.has(number) { fail Flaw.repeated_tag(number) }
  if entry.closed_on() is some(plate) {
    if @closed_case(plate) is not none { fail Flaw.two_closed_cases(plate) }
    if not is_recovered(@fleet, plate) { fail Flaw.not_recovered(plate) }
  }

  @wrecks[number] = entry
  @last_tag = max(@last_tag, number)
}

pub fn Entry.tag(self) -> Tag { @case.evidence.tag else panic("every entry has a tag") }

// Where the wreck was found, by the name that the place has today.
pub fn Entry.found_at(self) -> Str { @renamed_to else @case.found_at }

fn Entry.renamed(self, place: Str) -> Entry {
  if @state is not :open { return Entry { ..self, renamed_to: place.text() } }
  var case = copy @case
  case.set_found_at(place)
  Entry { case }
}

// The plate of the bike, if the case is closed.
pub fn Entry.closed_on(self) -> Int? {
  :closed(finding) = @state else return none
  finding.named.bike.plate
}

pub fn Entry.kept_finding(self) -> read KeptFinding? {
  match @state {
    :open => none
    :closed(finding) | :history(finding) => finding
  }
}

fn is_recovered(fleet: Fleet, plate: Int) -> Bool {
  fleet.bikes.any(bike => bike.plate == plate and bike.recovered_on is not none)
}

// The number of the bike's closed case.
pub fn Book.closed_case(self, plate: Int) -> Int? {
  claim match result {
    some(number) => @wrecks.get(number) is some(entry) and entry.closed_on() == plate
    none => every _, entry in @wrecks { entry.closed_on() != plate }
  }

  for number, entry in @wrecks {
    if entry.closed_on() == plate { return number }
  }

  none
}

pub fn Book.is_shelved(self, number: Int) -> Bool {
  @wrecks.get(number) is some(entry) and entry.state is :open and @bench.tag_number() != number
}

pub fn Book.places(self) -> List<Text> {
  claim every place: Text {
    result.has(place) == any _, entry in @wrecks { is_from(entry, place) }
  }

  spellings(@wrecks.map((_, entry) => entry.found_at().text()))
}

fn Book.plates(self, bikes: [Bike]) -> Plates {
  Plates.of(bikes, bike => Mention { plate: bike.plate, tag: @closed_case(bike.plate) })
}

// The tags of the other open wrecks that name the bike which this evidence names, in order.
pub fn Book.rivals(self, evidence: Evidence) -> List<Int> {
  [bike] = evidence.fitting(@fleet) else return []
  @wrecks.keys()
    .filter(number => {
      entry = @wrecks[number]
      entry.state is :open
        and evidence.tag?.number != number
        and entry.case.evidence.names(@fleet, bike)
    })
    .sorted()
}

pub fn Book.grounds(self, evidence: Evidence) -> Grounds {
  Grounds {
    missing: @fleet.missing().size,
    reasons: reasons_for(@fleet, evidence),
    leanings: close_calls(@fleet, evidence)
      .map(call => Leaning { clue: call.clue, plates: @plates(call.bikes) }),
    already_recovered: @plates(evidence.already_recovered(@fleet)),
    rivals: @rivals(evidence),
  }
}

// Whether two books have the same wrecks, leaving aside those with these tags.
spec fn same_but_for(before: Book, after: Book, tags: [Int]) -> Bool {
  every number: Int {
    tags.has(number) or identical(after.wrecks.get(number), before.wrecks.get(number))
  }
}

// Whether two cases have the same answers, scraps, tag, half-typed scrap and examiner.
spec fn has_same_work(before: Case, after: Case) -> Bool {
  identical(after.evidence, before.evidence)
    and after.draft == before.draft
    and after.examiner == before.examiner
}

spec fn is_from(entry: Entry, place: Str) -> Bool {
  not entry.found_at().is_blank() and unicode.trim(entry.found_at()) == place
}

spec fn is_mistyped(work: Case) -> Bool {
  not work.draft.typed.is_blank() and work.draft.scrap() is none
}

// Whether the scrap that's still in the field, if there is one, could be from this bike's number.
spec fn fits_typed(work: Case, bike: Bike) -> Bool {
  work.draft.typed.is_blank()
    or work.draft.scrap() is some(scrap) and scrap.find_in(bike.number()) is not none
}

spec fn is_closed_fairly(fleet: Fleet, entry: Entry) -> Bool {
  if entry.state is :closed(kept) {
    entry.case.draft.typed.is_blank() and entry.case.evidence.allows_bike(fleet, kept.named.bike)
  }
}

// Whether `filed` has all that was entered about a wreck, with any typed scrap added, and no more.
spec fn is_filed_as(work: Case, filed: Case) -> Bool {
  identical(filed.evidence.answers, work.evidence.answers)
    and filed.found_at == work.found_at
    and filed.examiner == work.examiner
    and every scrap: Scrap {
      is_typed = not work.draft.typed.is_blank() and work.draft.scrap() == scrap
      filed.evidence.scraps.has(scrap) == (work.evidence.scraps.has(scrap) or is_typed)
    }
}

// Whether the bench's wreck has kept its tag, or been given the next one, dated today.
spec fn has_its_tag(before: Book, today: Date, filed: Entry) -> Bool {
  filed.case.evidence.tag is some(tag) and match before.bench.evidence.tag {
    some(first) => tag == first
    none => tag.number == before.last_tag + 1 and tag.day == today
  }
}

// Whether each of a record's dates has come, or is one that its `original` already had.
spec fn is_dated_by(today: Date, bike: Bike, original: Bike?) -> Bool {
  (bike.lost_on <= today or original?.lost_on == bike.lost_on)
    and if bike.recovered_on is some(day) { day <= today or original?.recovered_on == day }
}

// Takes in the work that has been done at the bench. Returns false, and changes nothing, if that's
// of a wreck which has since left it.
pub fn Book.catch_up(edit self, work: Case) -> Bool {
  claim if result { identical(@bench, work) } else { identical(self, old self) }
  claim @fleet == old @fleet
  claim every number, entry in old @wrecks {
    (old @bench).tag_number() == number or identical(@wrecks.get(number), some(entry))
  }

  if work.number < @bench.number { return false }
  if work.evidence.tag is some(tag) {
    if @bench.evidence.tag != tag or work.practice is not none { return false }
    @wrecks[tag.number] = Entry { case: work }
  }

  @bench = work
  true
}

pub fn Book.caught_up(self, work: Case) -> Book {
  var current = copy self
  _ = current.catch_up(work)
  current
}

// Leaves the bench clear, or with a practice wreck. Returns the number of the shelved wreck's tag.
pub fn Book.shelve(edit self, today: Date, practice: Wreck? = none) -> Int {
  spec work = old @bench
  claim succeeds == (work.has_work() and not is_mistyped(work))
  claim if fails { identical(self, old self) }
  claim if succeeds {
    @wrecks.get(result) is some(filed)
      and filed.state == :open
      and is_filed_as(work, filed.case)
      and has_its_tag(old self, today, filed)
  }

  claim if succeeds {
    same_but_for(old self, self, [result]) and not @bench.has_work()
  }

  claim @fleet == old @fleet

  if not @bench.has_work() { fail Refusal.no_real_work }
  var case = copy @bench
  if not case.add_draft() { fail Refusal.bad_scrap }
  @file(Entry { case: case.tagged(@next_tag(today)) }, practice: practice)
}

fn Book.next_tag(self, today: Date) -> Tag { Tag { number: @last_tag + 1, day: today } }

// Moves the bench's wreck to the yard, as this entry.
fn Book.file(edit self, take entry: Entry, practice: Wreck? = none) -> Int {
  proved require entry.case.tag_number() == (@bench.tag_number() else (@last_tag + 1))
  proved require if entry.closed_on() is some(plate) {
    is_recovered(@fleet, plate) and @closed_case(plate) is none
  }

  proved require is_closed_fairly(@fleet, entry)

  number = entry.tag().number
  @wrecks[number] = entry
  @last_tag = max(@last_tag, number)
  @bench.start_over(practice)
  number
}

// Returns the number of the wreck that was shelved to make room, if one was.
pub fn Book.put_on_bench(edit self, number: Int, today: Date) -> Int? {
  spec work = old @bench
  spec is_waiting = (old @wrecks).get(number) is some(entry)
    and entry.state == :open
    and work.tag_number() != number
  claim succeeds == (is_waiting and not (work.has_work() and is_mistyped(work)))
  claim if fails { identical(self, old self) }
  claim if succeeds {
    (old @wrecks).get(number) is some(left)
      and left.state == :open
      and identical(@bench.evidence, left.case.evidence)
      and (@bench.draft, @bench.found_at, @bench.examiner)
        == (left.case.draft, left.case.found_at, left.case.examiner)
  }

  claim if succeeds {
    match result {
      some(other) => @wrecks.get(other) is some(filed)
        and filed.state == :open
        and is_filed_as(work, filed.case)
        and has_its_tag(old self, today, filed)
        and same_but_for(old self, self, [number, other])
      none => not work.has_work() and same_but_for(old self, self, [number])
    }
  }

  claim @fleet == old @fleet

  if not @is_shelved(number) { fail Refusal.case_changed }
  shelved = if @bench.has_work() { some(@shelve(today)) } else { none }
  @bench = @wrecks[number].case.following(@bench)
  @wrecks[number] = Entry { case: @bench }
  shelved
}

// `entry` is the wreck as it was when the clerk was asked.
pub fn Book.discard(edit self, entry: Entry) {
  spec tag = entry.tag().number
  claim succeeds
    == ((old @wrecks).get(tag) == entry and entry.state == :open and @bench.tag_number() != tag)
  claim if fails { identical(self, old self) } else { not @wrecks.has(tag) }
  claim same_but_for(old self, self, [tag])
    and @fleet == old @fleet
    and identical(@bench, old @bench)

  number = entry.tag().number
  if @wrecks.get(number) != entry or not @is_shelved(number) { fail Refusal.case_changed }
  _ = @wrecks.swap_remove(number)
}

// Marks the bike that the bench's finding names as recovered. Returns the number of the case's tag.
pub fn Book.close(edit self, bike: Bike, today: Date) -> Int {
  spec work = old @bench
  claim succeeds
    == (work.practice is none
      and work.evidence.fitting(old @fleet) == [bike]
      and fits_typed(work, bike)
      and bike.lost_on <= today)
  claim if fails { identical(self, old self) } else { same_but_for(old self, self, [result]) }
  claim if succeeds {
    @wrecks.get(result) is some(filed)
      and has_its_tag(old self, today, filed)
      and is_filed_as(work, filed.case)
      and filed.state is :closed(kept)
      and kept.day == today
      and kept.named.bike == bike
  }

  claim @fleet.bikes.size == old @fleet.bikes.size
  claim every i, other in old @fleet.bikes {
    @fleet.bikes[i]
      == if succeeds and other == bike { Bike { ..bike, recovered_on: today } } else { other }
  }

  if @bench.practice is not none { fail Refusal.no_real_work }
  if @bench.evidence.verdict(@fleet) != Verdict.identified(bike) { fail Refusal.finding_changed }
  case = with_typed_scrap(@bench, bike).tagged(@next_tag(today))
  finding = KeptFinding {
    day: today,
    named: NamedBike.of(@fleet, bike),
    grounds: @grounds(case.evidence),
  }

  @fleet.recover(bike.plate, today)
  @file(Entry { case, state: :closed(finding) })
}

// `bike` fits the scraps that have been added, and has to fit the one in the field too.
fn with_typed_scrap(work: Case, bike: Bike) -> Case {
  proved require work.evidence.allows_number(bike.number())
  claim succeeds == fits_typed(work, bike)
  claim if succeeds {
    is_filed_as(work, result)
      and result.evidence.tag == work.evidence.tag
      and result.practice == work.practice
      and result.draft.typed.is_blank()
      and result.evidence.allows_number(bike.number())
  }

  var case = copy work
  if not case.add_draft() { fail Refusal.bad_scrap }
  if not case.evidence.allows_number(bike.number()) { fail Refusal.scrap_disagrees }
  case
}

// `entry` is the closed case as it was when the clerk was asked.
pub fn Book.reopen(edit self, entry: Entry) {
  spec tag = entry.tag().number
  claim succeeds == ((old @wrecks).get(tag) == entry and entry.state is :closed(_))
  claim if fails { identical(self, old self) } else { @is_shelved(tag) }
  claim same_but_for(old self, self, [tag]) and @fleet.bikes.size == old @fleet.bikes.size
  claim identical(@bench, old @bench)
  claim if succeeds {
    @wrecks.get(tag) is some(now)
      and now.found_at() == entry.found_at()
      and has_same_work((old @wrecks)[tag].case, now.case)
  }

  claim every i, bike in old @fleet.bikes {
    is_undone = succeeds and entry.closed_on() == bike.plate
    @fleet.bikes[i] == if is_undone { Bike { ..bike, recovered_on: none } } else { bike }
  }

  number = entry.tag().number
  if @wrecks.get(number) != entry { fail Refusal.case_changed }
  plate = entry.closed_on() else fail Refusal.case_changed
  var case = copy @wrecks[number].case
  case.set_found_at(entry.found_at())
  @wrecks[number] = Entry { case }
  @fleet.undo_recovery(plate)
}

// Returns how many wrecks were found at that place.
pub fn Book.rename_place(edit self, place: Str, new_name: PlaceName) -> Int {
  claim succeeds == any _, entry in old @wrecks { is_from(entry, place) }
  claim if fails { identical(self, old self) }
  claim if succeeds {
    result == (old @wrecks).keys().count(number => is_from((old @wrecks)[number], place))
  }

  claim every number, entry in old @wrecks {
    @wrecks.get(number) is some(now)
      and now.found_at()
        == if is_from(entry, place) { unicode.trim(new_name) } else { entry.found_at() }
  }

  // Nothing else changes. The bench has the same wreck, and an untagged one is left alone.
  claim every number, entry in old @wrecks {
    @wrecks.get(number) is some(now)
      and now.state == entry.state
      and has_same_work(entry.case, now.case)
  }

  claim every number, _ in @wrecks { (old @wrecks).has(number) }
  claim @fleet == old @fleet and @last_tag == old @last_tag
  claim (@bench.evidence, @bench.draft, @bench.examiner)
    == old (@bench.evidence, @bench.draft, @bench.examiner)
  claim if @bench.evidence.tag is none { identical(@bench, old @bench) }

  numbers = @wrecks.keys().filter(number => place_named(@wrecks[number].found_at()) == place)
  if numbers.is_empty() { fail Refusal.no_such_place }
  for at, number in numbers {
    invariant @wrecks.keys() == (old @wrecks).keys()
    invariant every other, entry in old @wrecks {
      @wrecks.get(other) is some(now)
        and identical(
          now,
          if numbers[..at].has(other) { entry.renamed(unicode.trim(new_name)) } else { entry },
        )
    }

    @wrecks[number] = @wrecks[number].renamed(unicode.trim(new_name))
  }

  // The bench's case gets a higher number, so that work which has the old name can't replace it.
  if @bench.tag_number() is some(number) and numbers.has(number) {
    spec before = (old @wrecks)[number]
    prove before.state == :open and before.case == @bench and is_from(before, place)
    prove identical(@wrecks[number], before.renamed(unicode.trim(new_name)))
    @bench = @wrecks[number].case.following(@bench)
    @wrecks[number] = Entry { case: @bench }
    prove has_same_work(before.case, @bench) and @bench.found_at == unicode.trim(new_name)
  }

  numbers.size
}

pub fn Book.report_again(edit self, original: Bike, last_dock: Name, lost_on: Date, today: Date) {
  spec is_in_order = original.recovered_on is some(day) and day <= lost_on <= today
  spec again = Bike { ..original, last_dock, lost_on, recovered_on: none }
  claim succeeds == ((old @fleet).bikes.has(original) and is_in_order)
  claim if fails { identical(self, old self) }
  claim if succeeds { @fleet.bikes.has(again) }

  claim every bike in @fleet.bikes { bike == again or (old @fleet).bikes.has(bike) }

  claim every number, entry in old @wrecks {
    if succeeds and entry.closed_on() == original.plate {
      @wrecks.get(number) is some(now) and now.state is :history(_)
    } else {
      @wrecks.get(number) == entry
    }
  }

  if lost_on > today { fail Refusal.lost_in_future }
  recovered_on = original.recovered_on else fail Refusal.out_of_date
  if lost_on < recovered_on { fail Refusal.lost_too_early }
  closed = @closed_case(original.plate)
  @fleet.correct_bike(original, Bike { ..original, last_dock, lost_on, recovered_on: none })
  if closed is some(number) and @wrecks[number].state is :closed(finding) {
    @wrecks[number].state = :history(finding)
  }
}

pub fn Book.report(edit self, bike: Bike, today: Date) {
  claim succeeds == ((old @fleet).can_take(bike, none) and is_dated_by(today, bike, none))
  claim if fails { identical(self, old self) } else { @fleet.bikes == old @fleet.bikes + [bike] }

  check_dates(bike, none, today)
  @fleet.report(bike)
}

pub fn Book.correct_bike(edit self, original: Bike, corrected: Bike, today: Date) {
  spec is_sound = (old @fleet).bikes.has(original)
    and (old @fleet).can_take(corrected, original)
    and is_dated_by(today, corrected, original)
  claim if succeeds { is_sound } else { not is_sound or @closed_case(original.plate) is not none }
  claim every bike in @fleet.bikes { bike == corrected or (old @fleet).bikes.has(bike) }
  claim if fails { identical(self, old self) }
  claim if succeeds and @closed_case(original.plate) is not none {
    (corrected.plate, corrected.batch, corrected.serial, corrected.recovered_on)
      == (original.plate, original.batch, original.serial, original.recovered_on)
  }

  check_dates(corrected, original, today)
  is_same_recovery = corrected.plate == original.plate
    and corrected.number() == original.number()
    and corrected.recovered_on == original.recovered_on
  if not is_same_recovery and @closed_case(original.plate) is some(tag) { fail Locked { tag } }
  @fleet.correct_bike(original, corrected)
}

// An older save or a backup may have a date that hasn't come. Its record can still be corrected.
fn check_dates(bike: Bike, original: read Bike?, today: Date) {
  if bike.lost_on > today and original?.lost_on != bike.lost_on { fail Refusal.lost_in_future }
  if bike.recovered_on is some(day) and day > today and original?.recovered_on != day {
    fail Refusal.back_in_future
  }
}

pub fn Book.delete_bike(edit self, original: Bike) {
  claim succeeds == ((old @fleet).bikes.has(original) and @closed_case(original.plate) is none)

  if @closed_case(original.plate) is some(tag) { fail Locked { tag } }
  @fleet.delete_bike(original)
}

pub fn Book.add_batch(edit self, batch: Batch) { @fleet.add_batch(batch) }

pub fn Book.correct_batch(edit self, original: Batch, corrected: Batch) {
  @fleet.correct_batch(original, corrected)
}

pub fn Book.delete_batch(edit self, original: Batch) { @fleet.delete_batch(original) }

// `work` is the case on the bench, and `tags_given` is the highest tag that this browser has given.
// A book that couldn't be read knows neither.
pub fn Book.restore(edit self, backup: Book, work: Case, tags_given: Int) {
  claim @fleet == backup.fleet and identical(@wrecks, backup.wrecks) and @bench.evidence.tag is none
  claim @last_tag >= backup.last_tag and @last_tag >= tags_given

  is_tagged_work = work.evidence.tag is not none and work.number >= @bench.number
  var bench = if is_tagged_work { copy work } else { copy @bench }
  if bench.evidence.tag is not none { bench.start_over(none) }
  self = Book { ..backup, last_tag: max(backup.last_tag, max(@last_tag, tags_given)), bench }
}
