import ./answers { Answer, Answers }
import ./eelbrook { eelbrook }
import ./fleet { Batch }
import ./samples { noted }

fn choice_of(batch: Batch, feature: Feature) -> Choice? {
  batch.built.first_where(choice => choice.feature == feature)
}

test "the first question is the seat stays, which split eighteen batches into three sixes" {
  expect next_question(eelbrook, noted([])) == Feature.stays
}

test "a question that splits nothing is asked if its follow-up would" {
  expect next_question(eelbrook, noted([:beam, :eye_lug, :hoop])) == Feature.brace
  expect next_question(eelbrook, noted([:beam, :eye_lug, :hoop, :gusset])) == Feature.piercing
}

test "bolt-ons are asked about once the welds are spent, unless one bike is left" {
  expect next_question(eelbrook, noted([:diamond, :double_bar])) == Feature.basket
  expect next_question(eelbrook, noted([:diamond, :double_bar], typed: ["254"])) is none
}

test "true answers lead to each batch within six welds" {
  batch = eelbrook.batches[each(0..18)]
  var evidence = noted([])
  while next_weld(eelbrook, evidence) is some(feature) {
    evidence = evidence.after(:seen(choice_of(batch, feature) else panic("it has no such part")))
  }

  left = evidence.batches(eelbrook).map(other => "{other.code}").join(" ")
  expect left == if batch.name.contains("Heron") { "VC VD" } else { "{batch.code}" }
  expect evidence.answers.given.size <= 6
}

test "no open weld tells more pairs of batches apart than the one that's asked" (
  given: List<Answer>,
) {
  evidence = Evidence { answers: Answers.of(given[..min(3, given.size)]) }
  left = evidence.batches(eelbrook)
  asked = next_question(eelbrook, evidence)
  if asked is some(feature) { expect evidence.answers.is_open(feature) }
  for other in Feature.all {
    if not (other.is_welded and evidence.answers.is_open(other)) { continue }
    expect differing_pairs(left, other)
      <= (asked.map(feature => differing_pairs(left, feature)) else 0)
  }
}

fn differing_pairs(batches: [Batch], feature: Feature) -> Int {
  choices = batches.filter_map(batch => choice_of(batch, feature))
  choices.sum(one => choices.count(other => other != one))
}
