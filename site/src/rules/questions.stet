// Choosing what to ask next.
import ./evidence { Evidence }
import ./features { Choice, Feature, premise }
import ./fleet { Fleet }

// How many pairs of these builds differ in this feature. An even split scores highest.
fn pairs_told_apart(feature: Feature, builds: [List<Choice>]) -> Int {
  groups = feature.choices().map(choice => builds.count(built => built.has(choice)))
  total = groups.sum()
  groups.sum(group => group * (total - group)) / 2
}

// A tie goes to the earlier feature, as those are easier to see.
fn best_split(features: [Feature], builds: [List<Choice>]) -> Feature? {
  claim (result is none) == every feature in features { pairs_told_apart(feature, builds) <= 0 }
  claim if result is some(best) {
    features.has(best) and every other in features {
      pairs_told_apart(other, builds) <= pairs_told_apart(best, builds)
    }
  }

  var best: Feature? = none, most = 0
  for at, feature in features {
    invariant every other in features[..at] { pairs_told_apart(other, builds) <= most }
    invariant match best {
      some(leader) => features.has(leader) and pairs_told_apart(leader, builds) == most and most > 0
      none => most == 0
    }

    pairs = pairs_told_apart(feature, builds)
    if pairs > most { (best, most) = (feature, pairs) }
  }

  best
}

// Only a weld can rule a batch out, so welds come first. When none is left that would, a bolt-on
// may still put the bikes in a better order.
pub fn next_question(fleet: Fleet, evidence: Evidence) -> Feature? {
  // The clerk is never asked the same thing twice, or about the legs of a rack that isn't there.
  claim if result is some(asked) { evidence.answers.is_open(asked) }

  // If a weld that's open would split the batches, then a weld is asked, and it does as well.
  spec builds = evidence.batches(fleet).map(batch => batch.built)
  claim every weld in Feature.all {
    if weld.is_welded and evidence.answers.is_open(weld) and pairs_told_apart(weld, builds) > 0 {
      result is some(asked)
        and asked.is_welded
        and pairs_told_apart(asked, builds) >= pairs_told_apart(weld, builds)
    }
  }

  next_weld(fleet, evidence) else next_bolt_on(fleet, evidence)
}

pub fn next_weld(fleet: Fleet, evidence: Evidence) -> Feature? {
  builds = evidence.batches(fleet).map(batch => batch.built)
  open = Feature.all.filter(feature => feature.is_welded and evidence.answers.is_open(feature))
  if best_split(open, builds) is some(best) { return best }

  // The batches may all have a gusset, and differ only in its hole. The question about the gusset
  // then splits nothing itself, but leads to one that does.
  unopened = Feature.all.filter(feature => {
    premise(feature) is some(needed) and open.has(needed.feature)
  })

  premise(try best_split(unopened, builds))?.feature
}

fn next_bolt_on(fleet: Fleet, evidence: Evidence) -> Feature? {
  open = Feature.all.filter(feature => not feature.is_welded and evidence.answers.is_open(feature))
  best_split(open, evidence.fitting(fleet).map(bike => fleet.parts_of(bike)))
}
