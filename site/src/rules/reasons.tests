import ./answers { Answer, Answers }
import ./depots { made_up }
import ./eelbrook { eelbrook }
import ./evidence { Tag }
import ./model
import ./samples { noted }

test "each firm clue is a reason, and hints and set-aside answers aren't" {
  reasons =
    reasons_for(eelbrook, noted([:diamond, :level_bar, :crate, :rack, :beam], typed: ["15"]))
  expect reasons.map(reason => "{reason.clue.describe()} -{reason.ruled_out} ={reason.left}") == [
    "Frame: single beam -43 =17",
    "Carrier: flat rack -12 =5",
    "Frame number contains 1 5 -3 =2",
  ]
}

test "the reasons account for every bike that doesn't fit" (given: List<Answer>, digits: u8) {
  answers = Answers.of(given[..min(4, given.size)])
  evidence = Evidence { ..noted([], typed: ["{digits % 20}"]), answers }
  ruled_out = reasons_for(eelbrook, evidence).sum(reason => reason.ruled_out)
  expect 60 - ruled_out == evidence.fitting(eelbrook).size
}

test "a close call is a clue that alone keeps a bike out" {
  calls = close_calls(eelbrook, noted([:beam, :hoop], typed: ["23915"]))
  expect calls.map(call => "{call.clue.describe()} ={call.bikes.size}")
    == ["Carrier: guard hoop =1", "Frame number contains 2 3 9 1 5 =12"]
}

test "a premise isn't credited with the bikes that only its follow-up rules out" {
  // Of 60 bikes, 22 have a diamond frame, and 3 of those have a double bar.
  calls = close_calls(eelbrook, noted([:diamond, :double_bar]))
  expect calls.map(call => call.bikes.size) == [38, 19]
}

test "what differs among the bikes that are left" {
  mules = noted([:beam, :rack]).fitting(eelbrook)
  expect differing_welds(eelbrook, mules) == [:stays, :legs]
  sprints = noted([], typed: ["3197"]).fitting(eelbrook)
  expect differing_welds(eelbrook, sprints).is_empty() and differing_positions(sprints) == [7]
}

test "the tag's date is the first reason, but only if a bike was last seen after it" {
  // Bike 1618 was the last to go, on 20 December.
  (day, ruled_out) = each(("2026-12-19", "1 42"), ("2026-12-20", "43"), ("9999-12-31", "43"))
  tag = Tag { number: 1, day: Date.parse(day) else panic("not a date") }
  reasons = reasons_for(eelbrook, Evidence { ..noted([:beam]), tag })
  expect reasons.map(reason => "{reason.ruled_out}").join(" ") == ruled_out
}

fn plain_clues(fleet: Fleet, evidence: Evidence) -> List<Clue> {
  dates = [evidence.tag].filter_map(tag => tag.map(it => Clue.tagged_on(it.day)))
  dates.filter(date => left_by(fleet, [date]) != left_by(fleet, []))
    + model.welds(evidence).map(weld => Clue.weld(weld))
    + evidence.scraps.map(scrap => Clue.scrap(scrap))
}

fn left_by(fleet: Fleet, applied: [Clue]) -> List<Bike> {
  welds = applied.filter_map(clue => if clue is :weld(choice) { choice } else { none })
  stamped = applied.filter_map(clue => if clue is :scrap(scrap) { scrap } else { none })
  days = applied.filter_map(clue => if clue is :tagged_on(day) { day } else { none })
  model.having(fleet, welds, stamped, tagged_on: days.first())
}

test "in any depot, the reasons count down from the missing bikes to the candidates" (seed: Int) {
  (fleet, evidence) = made_up(seed)
  all = plain_clues(fleet, evidence)
  counts = List.filled_by(all.size + 1, i => left_by(fleet, all[..i]).size)
  expect reasons_for(fleet, evidence) == List.filled_by(all.size, i => {
    Reason { clue: all[i], ruled_out: counts[i] - counts[i + 1], left: counts[i + 1] }
  })

  expect counts.last() == evidence.candidates(fleet).size
}

test "in any depot, a close call has the bikes that fail one clue, or one and its follow-up" (
  seed: Int,
) {
  (fleet, evidence) = made_up(seed)
  all = plain_clues(fleet, evidence)
  calls = all.map(clue => {
    others = all.filter(
      other => other != clue and not model.follow_ups.any(((needed, follow_up)) => {
        clue == Clue.weld(needed) and other is :weld(choice) and choice.feature == follow_up
      })
    )
    CloseCall {
      clue,
      bikes: left_by(fleet, others).filter(bike => not left_by(fleet, [clue]).has(bike)),
    }
  })

  expect close_calls(fleet, evidence) == calls.filter(call => call.bikes.size > 0)
}

test "in any depot, what differs among the candidates is listed once, and in order" (seed: Int) {
  (fleet, evidence) = made_up(seed)
  bikes = model.candidates(fleet, evidence)
  expect differing_welds(fleet, bikes) == model.differing_welds(fleet, bikes)
  expect differing_positions(bikes) == model.differing_positions(bikes)
}
