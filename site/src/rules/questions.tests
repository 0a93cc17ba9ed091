import ./answers { Answer, Answers }
import ./depots { made_up }
import ./eelbrook { eelbrook }
import ./model { choice_of, differing_pairs }
import ./samples { noted }

test "the first question is the seat stays, which split eighteen batches into three sixes" {
  expect next_question(eelbrook, noted([])) == Feature.stays
}

test "a question that splits nothing is asked if its follow-up would" {
  expect next_question(eelbrook, noted([:beam, :eye_lug, :hoop])) == Feature.brace
  expect next_question(eelbrook, noted([:beam, :eye_lug, :hoop, :gusset])) == Feature.piercing
}

test "bolt-ons are asked about once the welds are spent, unless one bike is left" {
  expect next_question(eelbrook, noted([:diamond, :double_bar])) == Feature.basket
  expect next_question(eelbrook, noted([:diamond, :double_bar], typed: ["254"])) is none
}

test "true answers lead to each batch within six welds" {
  batch = eelbrook.batches[each(0..18)]
  var evidence = noted([])
  while next_weld(eelbrook, evidence) is some(feature) {
    evidence =
      evidence.after(:seen(choice_of(batch.built, feature) else panic("it has no such part")))
  }

  left = evidence.batches(eelbrook).map(other => "{other.code}").join(" ")
  expect left == if batch.name.contains("Heron") { "VC VD" } else { "{batch.code}" }
  expect evidence.answers.given.size <= 6
}

test "no open weld tells more pairs of batches apart than the one that's asked" (
  given: List<Answer>,
) {
  evidence = Evidence { answers: Answers.of(given[..min(3, given.size)]) }
  left = evidence.batches(eelbrook).map(batch => batch.built)
  asked = next_question(eelbrook, evidence)
  if asked is some(feature) { expect evidence.answers.is_open(feature) }
  for other in Feature.all {
    if not (other.is_welded and evidence.answers.is_open(other)) { continue }
    expect differing_pairs(left, other)
      <= (asked.map(feature => differing_pairs(left, feature)) else 0)
  }
}

// The first of the features that tell the most pairs apart, if any tells some apart.
fn plain_best(features: [Feature], builds: [List<Choice>]) -> Feature? {
  features.first_where(feature => {
    pairs = differing_pairs(builds, feature)
    pairs > 0 and features.all(other => differing_pairs(builds, other) <= pairs)
  })
}

test "in any depot, it asks for the best weld, or else a premise of one, or else a bolt-on" (
  seed: Int,
) {
  (fleet, evidence) = made_up(seed)
  open = model.open_features(evidence)
  welds = open.filter(feature => not model.bolt_ons.has(feature))
  unopened = model.follow_ups.filter(((needed, _)) => open.has(needed.feature))
  builds = model.batches(fleet, evidence).map(batch => batch.built)
  fittings = model.candidates(fleet, evidence).map(bike => model.bolt_ons_of(fleet, bike))

  asked = next_question(fleet, evidence)
  if plain_best(welds, builds) is some(best) {
    expect asked == best
  } else if plain_best(unopened.map(((_, follow_up)) => follow_up), builds) is some(best) {
    expect unopened.any(((needed, follow_up)) => follow_up == best and asked == needed.feature)
  } else {
    expect asked == plain_best(open, fittings)
  }
}

test "in any depot, the questions stop only when no weld that's in sight would narrow the batches" (
  seed: Int,
  muddy: Feature?,
) {
  (fleet, _) = made_up(seed)
  for batch in fleet.batches {
    visible = batch.built.filter(part => muddy != part.feature)
    var evidence = Evidence {}
    while next_question(fleet, evidence) is some(feature) {
      expect not evidence.answers.given.has(feature)
      answer = choice_of(visible, feature).map(part => Answer.seen(part)) else :cant_tell(feature)
      evidence = evidence.after(answer)
    }

    expect evidence.batches(fleet) == model.batches(fleet, noted(visible))
  }
}
