import json

const first_look =
  Answers.of([:seen(:diamond), :seen(:double_bar), :cant_tell(:lug), :seen(:crate)])

test "a changed answer keeps its place, and sets aside only its own follow-up" {
  expect first_look.after(:seen(:beam)).seen() == [:beam, :crate]
  expect first_look.after(:cant_tell(:frame)).seen() == [:crate]
}

test "a follow-up counts again when its premise comes back" {
  expect first_look.after(:seen(:beam)).after(:seen(:diamond)).seen()
    == [:diamond, :double_bar, :crate]
}

test "a follow-up that couldn't be made out is set aside like any other" {
  answers = Answers.of([:seen(:rack), :cant_tell(:legs), :cant_tell(:lug)])
  expect answers.unseen() == [:legs, :lug]
  expect answers.after(:seen(:hoop)).unseen() == [:lug]
  expect answers.after(:cant_tell(:carrier)).unseen() == [:carrier, :lug]
}

test "an answer that a damaged save files under the wrong feature counts for neither" {
  answers = Answers {
    given: Map.of(
      [each(Answer.cant_tell(:frame), Answer.seen(:beam))],
      answer => (Feature.lug, answer),
    ),
  }

  expect answers.seen().is_empty() and answers.unseen().is_empty()
}

test "a follow-up opens only after its premise" {
  expect not first_look.is_open(:legs)
  expect first_look.after(:seen(:rack)).is_open(:legs)
}

test "answers are saved in their order" (given: List<Answer>) {
  answers = Answers.of(given)
  expect json.decode<Answers>(json.encode(answers)).given.values() == answers.given.values()
}
