// The brief's rules about evidence, proved for every fleet and every set of answers.
import ./evidence { Evidence }
import ./answers { Answer }
import ./book { Book }
import ./features { Choice, Feature, premise }
import ./fleet { Batch, Bike, Fleet, has_feature }
import ./reasons { choices_in_use, differing_positions, differing_welds }
import ./scraps { is_read_from }

part proofs/promises

// An answer about a bolt-on, whether it's new or changed, leaves the same bikes fitting.
// `candidates` then only puts those in order.
pub proof fn a_bolt_on_removes_nothing(fleet: Fleet, before: Evidence, answer: Answer) {
  require not answer.feature().is_welded

  spec after = before.after(answer)
  claim after.batches(fleet) == before.batches(fleet)
  claim after.fitting(fleet) == before.fitting(fleet)

  proof filter_same(
    fleet.batches,
    batch => after.allows_batch(batch),
    batch => before.allows_batch(batch),
  )
  proof filter_same(
    fleet.bikes,
    bike => bike.is_missing() and after.allows_bike(fleet, bike),
    bike => bike.is_missing() and before.allows_bike(fleet, bike),
  )
}

// "Can't tell" rules nothing out, whether it's a first answer or replaces another.
pub proof fn cant_tell_rules_nothing_out(fleet: Fleet, before: Evidence, feature: Feature) {
  spec after = before.after(:cant_tell(feature))
  claim every batch in before.batches(fleet) { after.batches(fleet).has(batch) }
  claim every bike in before.fitting(fleet) { after.fitting(fleet).has(bike) }

  prove every batch in fleet.batches {
    if before.allows_batch(batch) { after.allows_batch(batch) }
  }
}

// The worst that the key could do is to name the wrong bike. If the wreck is a missing bike, and
// the clerk is right about its welds, its stamp and when it was last seen, that can't happen,
// whatever is bolted to it.
pub proof fn the_true_bike_is_never_lost(
  fleet: Fleet,
  evidence: Evidence,
  wreck: Bike,
  batch: Batch,
) {
  require fleet.bikes.has(wreck) and wreck.recovered_on is none
  require fleet.batches.has(batch) and batch.code == wreck.batch
  require is_true_of(evidence, wreck, batch)
  claim evidence.fitting(fleet).has(wreck)
  claim evidence.verdict(fleet) is not :no_match
  claim if evidence.verdict(fleet) is :identified(named) { named == wreck }
}

// Nor does the key keep a bike that's recovered, or that a weld, a scrap or the tag contradicts.
pub proof fn every_candidate_fits(fleet: Fleet, evidence: Evidence, bike: Bike) {
  require evidence.fitting(fleet).has(bike)
  claim fleet.bikes.has(bike) and bike.recovered_on is none
  claim any batch in fleet.batches {
    batch.code == bike.batch and is_true_of(evidence, bike, batch)
  }
}

// One bike can't turn up as two wrecks, so once a case is closed on it, no evidence leads to it.
pub proof fn a_closed_bike_fits_no_wreck(yard: Book, evidence: Evidence, bike: Bike) {
  require evidence.fitting(yard.fleet).has(bike)
  claim every _, entry in yard.wrecks {
    if entry.state is :closed(kept) { kept.named.bike.plate != bike.plate }
  }
}

// An unsettled finding always has something to point at.
pub proof fn doubt_is_never_unexplained(fleet: Fleet, evidence: Evidence, bikes: List<Bike>) {
  require evidence.verdict(fleet) == :uncertain(bikes)
  claim not differing_positions(bikes).is_empty()

  spec fitting = evidence.fitting(fleet)
  prove bikes.has(fitting[0]) and bikes.has(fitting[1])
  numbers_differ(fitting[0], fitting[1])
}

// It never sends the clerk back to a weld that they've already seen.
pub proof fn a_seen_weld_is_not_in_doubt(
  fleet: Fleet,
  evidence: Evidence,
  bikes: List<Bike>,
  seen: Choice,
) {
  require evidence.verdict(fleet) == :uncertain(bikes) and evidence.answers.shows(seen)
  claim not differing_welds(fleet, bikes).has(seen.feature)

  if not seen.feature.is_welded { return }
  prove every bike in bikes {
    every batch in fleet.batches {
      if batch.code == bike.batch { batch.built.has(seen) }
    }
  }

  prove every batch in fleet.batches {
    every other in batch.built {
      if batch.built.has(seen) and other.feature == seen.feature { other == seen }
    }
  } by {
    is_built_whole(batch, seen.feature)
  }

  prove every other in choices_in_use(fleet, bikes) {
    if other.feature == seen.feature { other == seen }
  }
}

// It only says "These bikes have the same welds" if they have, follow-ups included.
pub proof fn same_welds_are_the_same(
  fleet: Fleet,
  bikes: [Bike],
  ours: Batch,
  theirs: Batch,
  weld: Choice,
) {
  require differing_welds(fleet, bikes).is_empty()
  require fleet.batches.has(ours) and any bike in bikes { bike.batch == ours.code }
  require fleet.batches.has(theirs) and any bike in bikes { bike.batch == theirs.code }
  require weld.feature.is_welded and ours.built.has(weld)
  claim theirs.built.has(weld)

  spec used = choices_in_use(fleet, bikes)
  prove every choice in ours.built { used.has(choice) }
  prove every choice in theirs.built { used.has(choice) }
  shares_the_weld(ours, theirs, weld)
}

// A finding names a bike by its plate and its frame number, and neither could mean another.
pub proof fn a_name_means_one_bike(fleet: Fleet, one: Bike, other: Bike) {
  require fleet.bikes.has(one) and fleet.bikes.has(other) and one != other
  claim one.plate != other.plate and one.number() != other.number()
}

spec fn is_true_of(evidence: Evidence, bike: Bike, batch: Batch) -> Bool {
  welds_agree = every choice: Choice {
    if choice.feature.is_welded and evidence.answers.shows(choice) { batch.built.has(choice) }
  }

  was_seen_since = evidence.tag is some(tag) and bike.lost_on > tag.day
  welds_agree and not was_seen_since and every scrap in evidence.scraps {
    any offset in 0..=bike.number().size { is_read_from(scrap, bike.number(), offset) }
  }
}
