import ./depots { made_up }
import ./eelbrook { eelbrook }
import ./evidence { Verdict }
import ./questions { next_question }

test "a clerk who answers what's asked, and copies the stamp, names every wreck" (seed: Int) {
  fleet = each(eelbrook, made_up(seed).0)
  dredged = dredge(fleet, seed)
  expect (dredged is none) == fleet.bikes.all(bike => bike.recovered_on is not none)

  wreck = dredged else return
  var evidence = Evidence {}
  while next_question(fleet, evidence) is some(feature) {
    part = wreck.visible.first_where(choice => choice.feature == feature)
    evidence = evidence.after(part.map(choice => Answer.seen(choice)) else :cant_tell(feature))
  }

  evidence.scraps.push(wreck.stamp)
  expect evidence.verdict(fleet) == Verdict.identified(wreck.bike)
  expect wreck.misread(evidence).is_empty()
}

expect dredge(Fleet.of(eelbrook.batches, []), 1) is none
