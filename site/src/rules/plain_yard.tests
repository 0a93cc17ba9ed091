// A slow, plain yard, written from the ticket. The book has to agree with it after every step.
import json
import random { Rng }
import time { Date }
import ./backups { Backup }
import ./book { Book }
import ./cases { Draft }
import ./depots { day_number, made_up_answer, made_up_fleet, pick }
import ./evidence { Evidence, Tag }
import ./findings { KeptFinding, Mention, Plates }
import ./fleet { Bike, Fleet }
import ./model
import ./places { PlaceName }
import ./refusals { Refusal }
import ./scraps
import ./survey { subjects_of, survey_yard }

data Papers { evidence: Evidence = Evidence {}, typed: Text = "", found_at: Text = "" }
type Standing = shelved | closed(plate: Int) | history
data Stored { papers: Papers, standing: Standing, kept: KeptFinding? = none, kept_place: Text = "" }

const place_names: List<Text> = ["Weir", " Weir  ", "weir", "Weir Pool", "Quay", " ", ""]

// Here a wreck is either on the bench or stored, and never both.
data PlainYard {
  bikes: List<Bike>,
  today: Date,
  bench: Papers = Papers {},
  stored: Map<Int, Stored> = Map(),
  tags_given: Int = 0,
}

test "whatever is done in a made-up depot, the book agrees with a plain yard" (seed: Int) {
  set_time_limit(120s)
  var rng = random.new(seed)
  var book = Book(made_up_fleet(edit rng))
  var plain = PlainYard { bikes: copy book.fleet.bikes, today: day_number(1) }
  var backup = (json.encode(Backup.of(book)), copy plain)
  for _ in 0..70 {
    match rng.below(25) {
      0 => plain.today = plain.today.plus_days(1) else panic("not a date")
      1 => backup = (json.encode(Backup.of(book)), copy plain)
      2 => if rng.below(3) == 0 { plain.restore(edit book, backup.0, backup.1) }
      3..=6 => plain.examine(edit book, edit rng)
      7..=8 => expect (some(book.shelve(plain.today)) catch _ { none }) == plain.shelve()
      9..=12 => plain.close(edit book)
      13..=16 => plain.handle_wreck(edit book, edit rng)
      17..=19 => plain.rename_place(edit book, edit rng)
      20..=21 => plain.change_date(edit book, edit rng)
      else => plain.handle_bike(edit book, edit rng)
    }

    plain.compare(book)
  }

  expect json.decode_saved<Book>(json.encode(book)) == book
}

fn PlainYard.examine(edit self, edit book: Book, edit rng: Rng) {
  bike = copy rng.choice(@bikes) else return
  answer = made_up_answer(model.as_built(book.fleet, bike), edit rng)
  var work = copy book.bench
  work.give(answer)
  @bench.evidence.answers.given[answer.feature()] = answer
  @bench.found_at = pick(place_names + ["by {bike.plate}"], edit rng)
  work.set_found_at(@bench.found_at)

  // A second scrap is left in the field. It's often from another bike.
  if not @bench.evidence.scraps.is_empty() and rng.below(2) == 0 {
    @bench.typed = bike.number()[rng.below(7)..].text()
    work.set_draft(Draft { typed: @bench.typed })
  } else if @bench.evidence.scraps.is_empty() {
    typed = bike.number()[rng.below(5)..].text()
    if rng.below(3) == 0 {
      work.set_draft(Draft { typed })
      @bench.typed = typed
    } else {
      work.add_scrap(scraps.parse(typed, :anywhere))
      @bench.evidence.scraps.push(scraps.parse(typed, :anywhere))
    }
  }

  expect book.catch_up(work)
}

fn PlainYard.store(edit self, standing: Standing) -> Int {
  tag = @bench.evidence.tag else Tag { number: @tags_given + 1, day: @today }
  @tags_given = max(@tags_given, tag.number)
  @bench.evidence.tag = tag
  @stored[tag.number] = Stored { papers: replace(edit @bench, Papers {}), standing }
  tag.number
}

fn PlainYard.shelve(edit self) -> Int? {
  if @bench == (Papers {}) { return none }
  @bench.add_typed()
  @store(:shelved)
}

fn Papers.add_typed(edit self) {
  if @typed == "" { return }
  scrap = scraps.parse(replace(edit @typed, ""), :anywhere)
  if not @evidence.scraps.has(scrap) { @evidence.scraps.push(scrap) }
}

fn PlainYard.close(edit self, edit book: Book) {
  fitting = model.candidates(book.fleet, @bench.evidence)
  bike = fitting.first() else return
  var complete = copy @bench
  complete.add_typed()
  still_fits = model.candidates(book.fleet, complete.evidence).has(bike)
  closed = some(book.close(bike, @today)) catch _ { none }
  expect (closed is not none) == (fitting.size == 1 and still_fits and bike.lost_on <= @today)
  number = closed else return
  @bench = complete
  expect number == @store(:closed(bike.plate))
  @stored[number].kept = book.wrecks[number].kept_finding()
  @stored[number].kept_place = copy @stored[number].papers.found_at
  @set_recovery(bike.plate, @today)
}

fn PlainYard.set_recovery(edit self, plate: Int, take day: Date?) {
  for edit bike in @bikes {
    if bike.plate == plate { bike.recovered_on = day }
  }
}

fn PlainYard.handle_wreck(edit self, edit book: Book, edit rng: Rng) {
  number = rng.choice(book.wrecks.keys()) else return
  (entry, standing) = (copy book.wrecks[number], @stored.get(number)?.standing)
  match rng.below(4) {
    0 => if standing == Standing.shelved {
      book.discard(entry)
      _ = @stored.swap_remove(number)
    } else {
      expect book.discard(entry) fails _
    }
    1 => if standing is some(:closed(plate)) {
      book.reopen(entry)
      @stored[number] = Stored { papers: copy @stored[number].papers, standing: :shelved }
      @set_recovery(plate, none)
    } else {
      expect book.reopen(entry) fails _
    }
    else => if standing == Standing.shelved {
      expect book.put_on_bench(number, @today) == @shelve()
      @bench = @stored.swap_remove(number)?.papers else panic("it's shelved")
    } else {
      expect book.put_on_bench(number, @today) fails _
    }
  }
}

fn PlainYard.rename_place(edit self, edit book: Book, edit rng: Rng) {
  place = pick(place_names, edit rng).trim().text()
  new_name = PlaceName.of(pick(place_names, edit rng)) else return
  var count = 0
  for _, edit wreck in @stored { count += wreck.papers.rename(place, new_name) }
  count += @bench.rename(place, new_name)
  if count == 0 {
    expect book.rename_place(place, new_name) fails Refusal.no_such_place
  } else {
    expect book.rename_place(place, new_name) == count
  }
}

// Returns 1 if this wreck was renamed.
fn Papers.rename(edit self, place: Str, new_name: Str) -> Int {
  if @evidence.tag is none or place == "" or @found_at.trim() != place { return 0 }
  @found_at = new_name.trim()
  1
}

fn PlainYard.case_of(self, bike: Bike) -> Int? {
  @stored.keys().first_where(number => @stored[number].standing == :closed(bike.plate))
}

fn PlainYard.handle_bike(edit self, edit book: Book, edit rng: Rng) {
  bike = rng.choice(@bikes.filter(it => it.recovered_on is not none)) else return
  lock = @case_of(bike)
  if rng.below(2) == 0 {
    lost_on = @today.plus_days(rng.below(3) - 1) else panic("not a date")
    if lost_on > @today or bike.recovered_on is some(day) and lost_on < day {
      expect book.report_again(bike, "Quay", lost_on, @today) fails _
      return
    }

    book.report_again(bike, "Quay", lost_on, @today)
    @replace_bike(bike, [Bike { ..bike, last_dock: "Quay", lost_on, recovered_on: none }])
    if lock is some(number) { @stored[number].standing = :history }
  } else if rng.below(3) == 0 {
    book.correct_bike(bike, Bike { ..bike, last_dock: "Pier" }, @today)
    @replace_bike(bike, [Bike { ..bike, last_dock: "Pier" }])
  } else if lock is not none {
    expect book.delete_bike(bike) fails _
    expect book.correct_bike(bike, Bike { ..bike, recovered_on: none }, @today) fails _
  } else {
    book.delete_bike(bike)
    @replace_bike(bike, [])
  }
}

// Some of a made-up depot's bikes start with dates that haven't come, as an older save's may.
fn PlainYard.change_date(edit self, edit book: Book, edit rng: Rng) {
  bike = copy rng.choice(@bikes) else return
  day = @today.plus_days(rng.below(4) - 1) else panic("not a date")
  corrected = if rng.below(2) == 0 {
    Bike { ..bike, lost_on: day }
  } else {
    Bike { ..bike, recovered_on: day }
  }

  is_locked = @case_of(bike) is not none and corrected.recovered_on != bike.recovered_on
  is_out_of_order = corrected.recovered_on is some(back) and back < corrected.lost_on
  if is_locked or is_out_of_order or day > @today and corrected != bike {
    expect book.correct_bike(bike, corrected, @today) fails _
  } else {
    book.correct_bike(bike, corrected, @today)
    @replace_bike(bike, [corrected])
  }
}

fn PlainYard.replace_bike(edit self, bike: Bike, replacements: [Bike]) {
  @bikes.retain(other => other != bike)
  @bikes.extend(replacements)
}

fn PlainYard.restore(edit self, edit book: Book, file: Str, take then: PlainYard) {
  book.restore(json.decode_strict<Backup>(file).to_book(), copy book.bench, 0)
  if then.bench.evidence.tag is not none { _ = then.shelve() }
  if @bench.evidence.tag is not none { @bench = Papers {} }
  (@bikes, @stored, @tags_given) = (then.bikes, then.stored, max(@tags_given, then.tags_given))
}

fn PlainYard.compare(self, book: Book) {
  expect book.fleet.bikes == @bikes and papers_of(book.bench) == @bench
  expect book.wrecks.size == @stored.size + if @bench.evidence.tag is none { 0 } else { 1 }
  surveyed = survey_yard(book.fleet, subjects_of(book))
  for number, wreck in @stored {
    entry = book.wrecks[number]
    expect papers_of(entry.case_today()) == wreck.papers
    expect entry.place_today() == wreck.papers.found_at and entry.kept_finding() == wreck.kept
    as_closed = Papers { ..wreck.papers, found_at: wreck.kept_place }
    expect entry.case_as_closed().map(case => papers_of(case))
      == if wreck.kept is none { none } else { some(as_closed) }
    expect book.is_shelved(number) == (wreck.standing == :shelved)
    expect (entry.state is :history(_)) == (wreck.standing == :history)
    fitting = model.candidates(book.fleet, wreck.papers.evidence)
    expect surveyed[number].plates.sorted() == fitting.map(bike => Int(bike.plate)).sorted()
  }

  tagged =
    (@stored.values().map(it => it.papers) + [@bench]).filter(it => it.evidence.tag is not none)
  places = Set.of(tagged.map(it => it.found_at.trim().text()).filter(it => it != ""))
  expect Set.of(book.places()) == places and book.places().size == places.size

  open = @stored.values().filter(it => it.standing == :shelved).map(it => it.papers) + [@bench]
  for papers in open {
    grounds = book.grounds(papers.evidence)
    named = model.candidates(book.fleet, papers.evidence)
    rivals = open.filter(other => {
      other != papers and named.size == 1 and model.candidates(book.fleet, other.evidence) == named
    })

    expect grounds.rivals
      == rivals.filter_map(other => other.evidence.tag.map(tag => Int(tag.number))).sorted()
    if papers.evidence.tag is some(tag) { expect surveyed[tag.number].rivals == grounds.rivals }
    expect grounds.already_recovered == @already_recovered(book.fleet, papers.evidence)
  }
}

// Goes by a register in which just the recovered bikes are missing.
fn PlainYard.already_recovered(self, fleet: Fleet, evidence: Evidence) -> Plates {
  recovered = @bikes.filter(bike => bike.recovered_on is not none)
  register = Fleet.of(fleet.batches, recovered.map(bike => Bike { ..bike, recovered_on: none }))
  bikes =
    model.having(register, model.welds(evidence), evidence.scraps, tagged_on: evidence.tag?.day)
  if bikes.size > 5 { return :counted(bikes.size) }
  :named(bikes.map(bike => Mention { plate: bike.plate, tag: @case_of(bike) }))
}

fn papers_of(case: cases.Case) -> Papers {
  Papers { evidence: case.evidence, typed: case.draft.typed, found_at: case.found_at }
}
