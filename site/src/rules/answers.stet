// What the clerk has said about the wreck's features.
import json { Json }
import ./features { Choice, Feature, premise }

pub type Answer = seen(Choice) | cant_tell(Feature)
pub Answer is Json

pub fn Answer.feature(self) -> Feature {
  match self {
    :seen(choice) => choice.feature
    :cant_tell(feature) => feature
  }
}

pub fn Answer.label(self) -> Text {
  match self {
    :seen(choice) => choice.label
    :cant_tell(_) => "Can't tell"
  }
}

// The answers are in the order that they were first given. One whose premise has been withdrawn is
// set aside and not deleted, so it counts again if the premise comes back.
pub data Answers { given: Map<Feature, Answer> = Map() }
pub Answers is Json

pub fn Answers.of(answers: [Answer]) -> Answers {
  var all = Answers {}
  for answer in answers { all = all.after(answer) }
  all
}

pub fn Answers.after(self, answer: Answer) -> Answers {
  claim result.given.get(answer.feature()) == answer
  claim if answer is :seen(choice) and @applies(choice.feature) { result.shows(choice) }
  claim every other: Feature {
    other == answer.feature() or result.given.get(other) == @given.get(other)
  }

  var given = copy @given
  given[answer.feature()] = answer
  Answers { given }
}

pub fn Answers.applies(self, feature: Feature) -> Bool {
  needed = premise(feature) else return true
  @given.get(needed.feature) == Answer.seen(needed)
}

// Whether the clerk chose this, in an answer that still applies.
pub fn Answers.shows(self, choice: Choice) -> Bool {
  @applies(choice.feature) and @given.get(choice.feature) == Answer.seen(choice)
}

pub fn Answers.is_open(self, feature: Feature) -> Bool {
  @applies(feature) and not @given.has(feature)
}

// The choices that count, in the order that they were given.
pub fn Answers.seen(self) -> List<Choice> {
  @given.keys().flat_map(feature => feature.choices().filter(choice => @shows(choice)))
}

// The features that apply, but that the clerk couldn't make out.
pub fn Answers.unseen(self) -> List<Feature> {
  @given.keys().filter(feature => @applies(feature) and @given.get(feature) is some(:cant_tell(_)))
}

// Changing one answer keeps every other in force, except a follow-up that has lost its premise.
pub proof fn keeps_what_still_applies(answers: Answers, change: Answer, kept: Choice) {
  require answers.shows(kept) and kept.feature != change.feature()

  spec loses_premise = premise(kept.feature) is some(needed)
    and needed.feature == change.feature()
    and change != Answer.seen(needed)
  claim answers.after(change).shows(kept) == not loses_premise
}
