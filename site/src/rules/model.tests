// A slow, plain key, written from the brief and README.md. It reads the records' fields and the
// table of features, and calls none of the code that it checks.
import time { Date }
import ./evidence { Evidence }
import ./features { Choice, Feature }
import ./fleet { Batch, Bike, Fleet }
import ./scraps { Mark, Scrap }

pub const bolt_ons: List<Feature> = [:saddle, :basket, :lock]

pub const follow_ups: List<(Choice, Feature)> = [
  (:diamond, :crossbar), (:twin_loop, :ties), (:gusset, :piercing), (:rack, :legs),
]

pub fn applies(evidence: Evidence, feature: Feature) -> Bool {
  follow_ups.all(((needed, follow_up)) => {
    follow_up != feature or evidence.answers.given.values().has(:seen(needed))
  })
}

pub fn open_features(evidence: Evidence) -> List<Feature> {
  Feature.all.filter(
    feature => applies(evidence, feature) and not evidence.answers.given.has(feature)
  )
}

fn seen(evidence: Evidence) -> List<Choice> {
  evidence.answers.given.values().filter_map(answer => {
    if answer is :seen(choice) and applies(evidence, choice.feature) { choice } else { none }
  })
}

pub fn unseen(evidence: Evidence) -> List<Feature> {
  evidence.answers.given.values().filter_map(answer => {
    if answer is :cant_tell(feature) and applies(evidence, feature) { feature } else { none }
  })
}

pub fn welds(evidence: Evidence) -> List<Choice> {
  seen(evidence).filter(choice => not bolt_ons.has(choice.feature))
}

pub fn as_built(fleet: Fleet, bike: Bike) -> List<Choice> {
  fleet.batches.filter(batch => batch.code == bike.batch)[0].built
}

pub fn choice_of(parts: [Choice], feature: Feature) -> Choice? {
  parts.last_where(part => part.feature == feature)
}

pub fn bolt_ons_of(fleet: Fleet, bike: Bike) -> List<Choice> {
  bolt_ons.filter_map(feature => choice_of(as_built(fleet, bike) + bike.refits, feature))
}

// Pads the scrap out to seven characters, in each way that its alignment allows.
pub fn is_stamped_with(bike: Bike, scrap: Scrap) -> Bool {
  number = "{bike.batch}{bike.serial}"
  spare = 7 - scrap.marks.size
  for before in 0..=spare {
    if scrap.alignment == :start and before > 0 or scrap.alignment == :end and before < spare {
      continue
    }

    var wrong = 0
    for i, mark in scrap.marks {
      if mark is :one_of(readings) and not readings.bytes.has(number[before + i]) { wrong += 1 }
    }

    if wrong == 0 { return true }
  }

  false
}

pub fn batches(fleet: Fleet, evidence: Evidence) -> List<Batch> {
  fleet.batches.filter(batch => welds(evidence).all(weld => batch.built.has(weld)))
}

// The missing bikes that have all of these welds and scraps, and weren't seen after the tag's day.
pub fn having(
  fleet: Fleet,
  welded: [Choice],
  stamped: [Scrap],
  tagged_on: Date? = none,
) -> List<Bike> {
  fleet.bikes.filter(bike => {
    bike.recovered_on is none
      and not (tagged_on is some(day) and bike.lost_on > day)
      and welded.all(weld => as_built(fleet, bike).has(weld))
      and stamped.all(scrap => is_stamped_with(bike, scrap))
  })
}

// Those that agree with three hints come first, then two, and so on, each in the register's order.
pub fn candidates(fleet: Fleet, evidence: Evidence) -> List<Bike> {
  fitting = having(fleet, welds(evidence), evidence.scraps, tagged_on: evidence.tag?.day)
  [3, 2, 1, 0].flat_map(hints => {
    fitting.filter(
      bike => bolt_ons_of(fleet, bike).count(part => seen(evidence).has(part)) == hints
    )
  })
}

// How many pairs of these builds both have the feature, and differ in it.
pub fn differing_pairs(builds: [List<Choice>], feature: Feature) -> Int {
  choices = builds.filter_map(built => choice_of(built, feature))
  choices.sum(one => choices.count(other => other != one)) / 2
}

pub fn differing_welds(fleet: Fleet, bikes: [Bike]) -> List<Feature> {
  builds = bikes.map(bike => as_built(fleet, bike))
  Feature.all.filter(feature => not bolt_ons.has(feature) and differing_pairs(builds, feature) > 0)
}

pub fn differing_positions(bikes: [Bike]) -> List<Int> {
  [1, 2, 3, 4, 5, 6, 7].filter(position => {
    Set.of(bikes.map(bike => "{bike.batch}{bike.serial}"[position - 1])).size > 1
  })
}
