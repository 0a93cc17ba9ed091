// Made-up depots, which have all that the sample fleet lacks: recovered bikes, batches with no
// missing bike, batches that differ in one follow-up or in nothing, and no records at all.
import random { Rng }
import time { Date }
import ./answers { Answer, Answers }
import ./evidence { Evidence, Tag }
import ./features { Choice, Feature, premise }
import ./fleet { Batch, Bike, Fleet, completed }
import ./scraps { Mark, Alignment, Scrap }

// With so few letters and digits, a scrap often fits several frame numbers.
const codes: List<Text> = ["AA", "AB", "BA", "BB", "AC", "CA", "CC"]
const digits: List<Text> = ["1", "2", "3"]

const some_day = Date.parse("2026-06-01") else panic("not a date")

// A depot, and what a clerk who is usually right has noted about a wreck.
pub fn made_up(seed: Int) -> (Fleet, Evidence) {
  var rng = random.new(seed)
  fleet = made_up_fleet(edit rng)
  wreck = rng.choice(fleet.bikes)
  parts = wreck.map(bike => fleet.batch_of(bike).built) else completed([])
  number = wreck?.number() else "AA11111"

  var evidence = Evidence {}
  for _ in 0..rng.below(4) * rng.below(6) {
    evidence = evidence.after(made_up_answer(parts, edit rng))
  }

  for _ in 0..rng.below(3) {
    scrap = made_up_scrap(number, edit rng)
    if not evidence.scraps.has(scrap) { evidence.scraps.push(scrap) }
  }

  if rng.below(2) == 0 {
    evidence.tag = Tag { number: 1, day: day_number(rng.below(4)) }
  }

  (fleet, evidence)
}

// The bikes were last seen on days 0 to 2.
pub fn day_number(number: Int) -> Date { some_day.plus_days(number) else panic("not a date") }

pub fn pick<T: Copy + Owned>(items: [T], edit rng: Rng) -> T { items[rng.below(items.size)] }

pub fn made_up_fleet(edit rng: Rng) -> Fleet {
  batches = made_up_batches(edit rng)
  var fleet = Fleet.of(batches, [])
  if batches.is_empty() { return fleet }

  // The plates are shuffled, so that the register's order isn't theirs.
  for plate in rng.sample(List.filled_by(99, i => i + 1), rng.below(16)) {
    bike = Bike {
      plate,
      batch: pick(batches, edit rng).code,
      serial: List.filled_by(5, _ => pick(digits, edit rng)).join(""),
      lost_on: day_number(plate % 3),
      last_dock: "Lido",
      refits: rng.sample(Choice.all, rng.below(8)),
      recovered_on: if rng.below(4) == 0 { day_number(2) } else { none },
    }

    if fleet.bikes.all(other => other.number() != bike.number()) { fleet.report(bike) }
  }

  fleet
}

// Each batch is a revision of an earlier one.
fn made_up_batches(edit rng: Rng) -> List<Batch> {
  follow_ups = Choice.all.filter(choice => premise(choice.feature) is not none)
  var batches = List<Batch>()
  for code in codes[..rng.below(codes.size + 1)] {
    earlier = rng.choice(batches)?.built else rng.sample(Choice.all, 20)
    options: [Choice] = if rng.below(3) == 0 { follow_ups } else { Choice.all }
    changes = rng.sample(options, rng.below(6))
    batches.push(Batch { code, name: code, year: 2020, built: completed(earlier + changes) })
  }

  batches
}

pub fn made_up_answer(parts: [Choice], edit rng: Rng) -> Answer {
  match rng.below(10) {
    0 => :seen(pick(Choice.all, edit rng))
    1..=2 => :cant_tell(pick(Feature.all, edit rng))
    3..=4 => :seen(pick(Choice.all.filter(choice => not choice.feature.is_welded), edit rng))
    else => :seen(pick(parts, edit rng))
  }
}

// One to three characters of the number, now and then with the wrong alignment.
pub fn made_up_scrap(number: Str, edit rng: Rng) -> Scrap {
  size = 1 + rng.below(3)
  offset = rng.below(number.size - size + 1)
  marks = List.filled_by(size, i => {
    character = number[offset + i..offset + i + 1]
    match rng.below(4) {
      0 if i > 0 => Mark.unreadable
      1 => Mark.one_of("{character}{pick(digits, edit rng)}")
      else => Mark.one_of(character)
    }
  })

  Scrap {
    marks,
    alignment: if rng.below(4) == 0 { pick(Alignment.all, edit rng) } else { :anywhere },
  }
}

test "the made-up depots often have each kind of case that the tests rely on" {
  cases = List.filled_by(500, seed => made_up(seed))
  verdicts = cases.map(((fleet, evidence)) => evidence.verdict(fleet))
  counts = [
    verdicts.count(verdict => verdict is :no_match),
    verdicts.count(verdict => verdict is :identified(_)),
    verdicts.count(verdict => verdict is :uncertain(_)),
    cases.count(((fleet, evidence)) => evidence.candidates(fleet) != evidence.fitting(fleet)),
    cases.count(((fleet, evidence)) => {
      fleet.bikes.any(bike => not bike.is_missing() and evidence.allows_bike(fleet, bike))
    }),
    cases.count(((fleet, evidence)) => {
      evidence.batches(fleet).any(batch => fleet.missing().all(bike => bike.batch != batch.code))
    }),
    cases.count(((fleet, evidence)) => {
      evidence.fitting(fleet) != Evidence { ..evidence, tag: none }.fitting(fleet)
    }),
    cases.count(((_, evidence)) => {
      evidence.answers.given.any((feature, _) => not evidence.answers.applies(feature))
    }),
  ]
  for count in counts { expect count >= 20 }
}
