import ./answers { Answer, Answers }
import ./eelbrook { eelbrook }
import ./samples { noted }

test "each firm clue is a reason, and hints and set-aside answers aren't" {
  reasons =
    reasons_for(eelbrook, noted([:diamond, :level_bar, :crate, :rack, :beam], typed: ["15"]))
  expect reasons.map(reason => "{reason.clue.describe()} -{reason.ruled_out} ={reason.left}") == [
    "Frame: single beam -43 =17",
    "Carrier: flat rack -12 =5",
    "Frame number contains 1 5 -3 =2",
  ]
}

test "the reasons account for every bike that doesn't fit" (given: List<Answer>, digits: u8) {
  answers = Answers.of(given[..min(4, given.size)])
  evidence = Evidence { ..noted([], typed: ["{digits % 20}"]), answers }
  ruled_out = reasons_for(eelbrook, evidence).sum(reason => reason.ruled_out)
  expect 60 - ruled_out == evidence.fitting(eelbrook).size
}

test "a close call is a clue that alone keeps a bike out" {
  calls = close_calls(eelbrook, noted([:beam, :hoop], typed: ["23915"]))
  expect calls.map(call => "{call.clue.describe()} ={call.bikes.size}")
    == ["Carrier: guard hoop =1", "Frame number contains 2 3 9 1 5 =12"]
}

test "a premise isn't credited with the bikes that only its follow-up rules out" {
  // Of 60 bikes, 22 have a diamond frame, and 3 of those have a double bar.
  calls = close_calls(eelbrook, noted([:diamond, :double_bar]))
  expect calls.map(call => call.bikes.size) == [38, 19]
}

test "what differs among the bikes that are left" {
  mules = noted([:beam, :rack]).fitting(eelbrook)
  expect differing_welds(eelbrook, mules) == [:stays, :legs]
  sprints = noted([], typed: ["3197"]).fitting(eelbrook)
  expect differing_welds(eelbrook, sprints).is_empty() and differing_positions(sprints) == [7]
}
