// The lemmas behind the claims in promises.stet.
part of promises

// A batch has exactly one choice for each feature that applies to it, and none for the rest.
proof fn is_built_whole(batch: Batch, feature: Feature) {
  claim has_feature(batch.built, feature) == any choice in batch.built { choice.feature == feature }
  claim every one in batch.built {
    every other in batch.built {
      if one.feature == feature and other.feature == feature { one == other }
    }
  }

  prove Feature.all.has(feature)

  spec found = batch.built.filter(choice => choice.feature == feature)
  filter_is(batch.built, choice => choice.feature == feature)
  prove found.size == if has_feature(batch.built, feature) { 1 } else { 0 }
  prove every one in batch.built {
    if one.feature == feature { found.size == 1 and one == found[0] }
  }
}

proof fn numbers_differ(one: Bike, other: Bike) {
  require one.batch != other.batch or one.serial != other.serial
  claim any at in 0..7 { one.number()[at] != other.number()[at] }
}

// If two batches both have a feature, and don't have two different choices of it, they share one.
proof fn shares_the_choice(ours: Batch, theirs: Batch, choice: Choice) {
  require ours.built.has(choice) and has_feature(theirs.built, choice.feature)
  require every other in theirs.built {
    if other.feature == choice.feature { other == choice }
  }

  claim theirs.built.has(choice)

  is_built_whole(theirs, choice.feature)
}

proof fn shares_the_weld(ours: Batch, theirs: Batch, weld: Choice) {
  require ours.built.has(weld) and weld.feature.is_welded
  require every one in ours.built {
    every other in theirs.built {
      if one.feature.is_welded and other.feature == one.feature { other == one }
    }
  }

  claim theirs.built.has(weld)

  is_built_whole(ours, weld.feature)
  if premise(weld.feature) is some(needed) { shares_the_choice(ours, theirs, needed) }

  // They share any premise, so the other batch has this feature too.
  shares_the_choice(ours, theirs, weld)
}
