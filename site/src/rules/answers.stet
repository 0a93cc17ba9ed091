// What the clerk has said about the wreck's features.
import json { Json }
import ./features { Choice, Feature, premise }

pub type Answer = seen(Choice) | cant_tell(Feature)
pub Answer is Json

pub fn Answer.feature(self) -> Feature {
  match self {
    :seen(choice) => choice.feature
    :cant_tell(feature) => feature
  }
}

pub fn Answer.label(self) -> Text {
  match self {
    :seen(choice) => choice.label
    :cant_tell(_) => "Can't tell"
  }
}

// The answers are in the order that they were first given. One whose premise has been withdrawn is
// set aside and not deleted, so it counts again if the premise comes back.
pub data Answers { given: Map<Feature, Answer> = Map() }
pub Answers is Json

pub fn Answers.of(answers: [Answer]) -> Answers {
  var all = Answers {}
  for answer in answers { all = all.after(answer) }
  all
}

pub fn Answers.after(self, answer: Answer) -> Answers {
  claim result.given.get(answer.feature()) == answer
  claim if answer is :seen(choice) and @applies(choice.feature) { result.shows(choice) }
  claim if answer is :cant_tell(feature) and @applies(feature) { result.unseen().has(feature) }
  claim every other: Feature {
    other == answer.feature() or result.given.get(other) == @given.get(other)
  }

  var given = copy @given
  given[answer.feature()] = answer
  Answers { given }
}

// Whether this feature is a follow-up to a choice that isn't the clerk's present answer.
pub spec fn is_set_aside(answers: Answers, feature: Feature) -> Bool {
  premise(feature) is some(needed) and answers.given.get(needed.feature) != Answer.seen(needed)
}

// Whether this is the clerk's answer about the feature, and hasn't been set aside.
spec fn counts(answers: Answers, feature: Feature, answer: Answer) -> Bool {
  answers.given.get(feature) == answer and not is_set_aside(answers, feature)
}

pub fn Answers.applies(self, feature: Feature) -> Bool {
  claim result == not is_set_aside(self, feature)

  needed = premise(feature) else return true
  @given.get(needed.feature) == Answer.seen(needed)
}

// Whether the clerk chose this, in an answer that still applies.
pub fn Answers.shows(self, choice: Choice) -> Bool {
  claim result == counts(self, choice.feature, :seen(choice))

  @applies(choice.feature) and @given.get(choice.feature) == Answer.seen(choice)
}

pub fn Answers.is_open(self, feature: Feature) -> Bool {
  claim result == (@given.get(feature) is none and not is_set_aside(self, feature))

  @applies(feature) and not @given.has(feature)
}

// The choices that count, in the order that they were given.
pub fn Answers.seen(self) -> List<Choice> {
  claim every choice: Choice {
    result.has(choice) == counts(self, choice.feature, :seen(choice))
  }

  var choices = List<Choice>()
  for feature, answer in @given {
    invariant every other: Choice {
      choices.has(other) == (@shows(other) and not _rest.has(other.feature))
    }

    :seen(choice) = answer else continue
    if choice.feature == feature and @applies(feature) { choices.push(choice) }
  }

  choices
}

// The features that apply, but that the clerk couldn't make out.
pub fn Answers.unseen(self) -> List<Feature> {
  claim every feature: Feature {
    result.has(feature) == counts(self, feature, :cant_tell(feature))
  }

  @given.keys().filter(feature => @applies(feature) and @given[feature] == :cant_tell(feature))
}

// Changing one answer keeps every other in force, except a follow-up that has lost its premise.
pub proof fn keeps_what_still_applies(answers: Answers, change: Answer, kept: Choice) {
  require answers.shows(kept) and kept.feature != change.feature()

  spec loses_premise = premise(kept.feature) is some(needed)
    and needed.feature == change.feature()
    and change != Answer.seen(needed)
  claim answers.after(change).shows(kept) == not loses_premise
}
