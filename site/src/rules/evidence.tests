import ./depots { made_up }
import ./eelbrook { eelbrook }
import ./model
import ./samples { noted }

fn plates(evidence: Evidence) -> List<Int> { evidence.candidates(eelbrook).map(bike => bike.plate) }

test "welds narrow the batches, and scraps narrow the bikes" {
  expect plates(noted([])).size == 60
  expect noted([:beam, :rack]).batches(eelbrook).map(batch => "{batch.code}") == ["TD", "TE"]
  expect plates(noted([:beam, :rack])) == [4513, 4567, 4574, 4841, 4874]
  expect plates(noted([:beam, :rack], typed: ["15"])) == [4567, 4874]
  expect plates(noted([:beam, :rack], typed: ["15", "D2"])) == [4567]
}

test "a bolt-on moves the bike that was refitted with it to the top, but doesn't name it" {
  evidence = noted([:beam, :rack, :narrow_saddle])
  expect plates(evidence) == [4874, 4513, 4567, 4574, 4841]
  expect evidence.verdict(eelbrook) is :uncertain(_)
}

test "a follow-up that's set aside rules nothing out" {
  expect plates(noted([:diamond, :double_bar, :beam])) == plates(noted([:beam]))
}

test "a whole frame number doesn't outweigh a weld that contradicts it" {
  expect noted([:beam], typed: ["TD23915"]).verdict(eelbrook)
    is :identified(Bike { plate: 4567, .. })
  expect noted([:diamond], typed: ["TD23915"]).verdict(eelbrook) is :no_match
}

test "in any depot, the batches, the candidates and their order are the plain key's" (seed: Int) {
  (fleet, evidence) = made_up(seed)
  bikes = model.candidates(fleet, evidence)
  expect evidence.batches(fleet) == model.batches(fleet, evidence)
  expect evidence.candidates(fleet) == bikes
  match bikes {
    [] => expect evidence.verdict(fleet) == :no_match
    [only] => expect evidence.verdict(fleet) == :identified(only)
    else => expect evidence.verdict(fleet) == :uncertain(bikes)
  }
}
