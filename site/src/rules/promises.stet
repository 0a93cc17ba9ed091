// The brief's rules about evidence, proved for every fleet and every set of answers.
import ./evidence { Evidence }
import ./answers { Answer }
import ./features { Choice, Feature }
import ./fleet { Batch, Bike, Fleet }
import ./scraps { is_read_from }

// An answer about a bolt-on, whether it's new or changed, leaves the same bikes fitting.
// `candidates` then only puts those in order.
pub proof fn a_bolt_on_removes_nothing(fleet: Fleet, before: Evidence, answer: Answer) {
  require not answer.feature().is_welded

  spec after = before.after(answer)
  claim after.batches(fleet) == before.batches(fleet)
  claim after.fitting(fleet) == before.fitting(fleet)

  prove every batch in fleet.batches { after.allows_batch(batch) == before.allows_batch(batch) }
  prove every bike in fleet.bikes {
    after.allows_bike(fleet, bike) == before.allows_bike(fleet, bike)
  }

  proof filter_same(
    fleet.batches,
    batch => after.allows_batch(batch),
    batch => before.allows_batch(batch),
  )
  proof filter_same(
    fleet.bikes,
    bike => bike.is_missing() and after.allows_bike(fleet, bike),
    bike => bike.is_missing() and before.allows_bike(fleet, bike),
  )
}

// "Can't tell" rules nothing out, whether it's a first answer or replaces another.
pub proof fn cant_tell_rules_nothing_out(fleet: Fleet, before: Evidence, feature: Feature) {
  spec after = before.after(:cant_tell(feature))
  claim every batch in before.batches(fleet) { after.batches(fleet).has(batch) }
  claim every bike in before.fitting(fleet) { after.fitting(fleet).has(bike) }

  prove every batch in fleet.batches {
    if before.allows_batch(batch) { after.allows_batch(batch) }
  }
}

// The worst that the key could do is to name the wrong bike. If the wreck is a missing bike, and
// the clerk is right about its welds and its stamp, that can't happen, whatever is bolted to it.
pub proof fn the_true_bike_is_never_lost(
  fleet: Fleet,
  evidence: Evidence,
  wreck: Bike,
  batch: Batch,
) {
  require fleet.bikes.has(wreck) and wreck.recovered_on is none
  require fleet.batches.has(batch) and batch.code == wreck.batch
  require is_true_of(evidence, wreck, batch)
  claim evidence.fitting(fleet).has(wreck)
  claim evidence.verdict(fleet) is not :no_match
  claim if evidence.verdict(fleet) is :identified(named) { named == wreck }
}

// Nor does the key keep a bike that's back in the depot, or that a weld or a scrap contradicts.
pub proof fn every_candidate_fits(fleet: Fleet, evidence: Evidence, bike: Bike) {
  require evidence.fitting(fleet).has(bike)
  claim fleet.bikes.has(bike) and bike.recovered_on is none
  claim any batch in fleet.batches {
    batch.code == bike.batch and is_true_of(evidence, bike, batch)
  }
}

spec fn is_true_of(evidence: Evidence, bike: Bike, batch: Batch) -> Bool {
  welds_agree = every choice: Choice {
    if choice.feature.is_welded and evidence.answers.shows(choice) { batch.built.has(choice) }
  }

  welds_agree and every scrap in evidence.scraps {
    any offset in 0..=bike.number().size { is_read_from(scrap, bike.number(), offset) }
  }
}
