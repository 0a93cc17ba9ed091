import json

const first_look =
  Answers.of([:seen(:diamond), :seen(:double_bar), :cant_tell(:lug), :seen(:crate)])

test "a changed answer keeps its place, and sets aside only its own follow-up" {
  expect first_look.after(:seen(:beam)).seen() == [:beam, :crate]
  expect first_look.after(:cant_tell(:frame)).seen() == [:crate]
}

test "a follow-up counts again when its premise comes back" {
  expect first_look.after(:seen(:beam)).after(:seen(:diamond)).seen()
    == [:diamond, :double_bar, :crate]
}

test "a follow-up opens only after its premise" {
  expect not first_look.is_open(:legs)
  expect first_look.after(:seen(:rack)).is_open(:legs)
}

test "answers are saved in their order" (given: List<Answer>) {
  answers = Answers.of(given)
  expect json.decode<Answers>(json.encode(answers)).given.values() == answers.given.values()
}
