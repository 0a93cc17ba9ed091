// What a finding says besides its verdict: how it got there, and what's still in doubt.
import json { Json }
import locale
import time { Date }
import ./evidence { Evidence }
import ./features { Choice, Feature, premise }
import ./fleet { Bike, Fleet }
import ./scraps { Scrap, is_read_from, number_size }

part proofs/reasons

// A piece of firm evidence.
pub type Clue = tagged_on(Date) | weld(Choice) | scrap(Scrap)

// What a clue did to the list of missing bikes, after the clues before it.
pub data Reason { clue: Clue, ruled_out: Int, left: Int }

pub Clue is Json
pub Reason is Json

// The bikes that nothing keeps out but this clue, along with its follow-up if it has one.
pub data CloseCall { clue: Clue, bikes: List<Bike> }

pub fn Clue.describe(self) -> Text {
  match self {
    :tagged_on(day) => "Date: missing by {locale.date(day)}, when the wreck was tagged"
    :weld(choice) => "{choice.feature.title}: {choice.label.lower_ascii()}"
    :scrap(scrap) => "Frame number {scrap.describe()}"
  }
}

// What it means for a clue to agree with a bike's records.
spec fn agrees(clue: Clue, fleet: Fleet, bike: Bike) -> Bool {
  match clue {
    :tagged_on(day) => not (bike.lost_on > day)
    :weld(choice) => was_built_with(fleet, bike, choice)
    :scrap(scrap) => any offset in 0..=bike.number().size {
      is_read_from(scrap, bike.number(), offset)
    }
  }
}

spec fn was_built_with(fleet: Fleet, bike: Bike, choice: Choice) -> Bool {
  any batch in fleet.batches { batch.code == bike.batch and batch.built.has(choice) }
}

// Whether a bike is missing, and none of these clues rules it out.
spec fn survives(applied: [Clue], fleet: Fleet, bike: Bike) -> Bool {
  bike.recovered_on is none and every clue in applied { agrees(clue, fleet, bike) }
}

fn Clue.fits(self, fleet: Fleet, bike: Bike) -> Bool {
  claim result == agrees(self, fleet, bike)

  match self {
    :tagged_on(day) => bike.lost_on <= day
    :weld(choice) => fleet.batch_of(bike).built.has(choice)
    :scrap(scrap) => scrap.find_in(bike.number()) is not none
  }
}

// Whether a clue is the tag's day, a scrap, or a weld that was seen and isn't set aside.
spec fn is_firm(clue: Clue, evidence: Evidence) -> Bool {
  match clue {
    :tagged_on(day) => evidence.tag is some(tag) and tag.day == day
    :weld(choice) => choice.feature.is_welded and evidence.answers.shows(choice)
    :scrap(scrap) => evidence.scraps.has(scrap)
  }
}

// The clues that the clerk has read from the wreck itself.
pub fn readings(evidence: Evidence) -> List<Clue> {
  claim every clue: Clue {
    result.has(clue) == (is_firm(clue, evidence) and clue is not :tagged_on(_))
  }

  welds = evidence.answers.seen().filter(choice => choice.feature.is_welded)
  all = welds.map(choice => Clue.weld(choice)) + evidence.scraps.map(scrap => Clue.scrap(scrap))
  prove every i, choice in welds { all[i] == :weld(choice) }
  prove every i, scrap in evidence.scraps { all[welds.size + i] == :scrap(scrap) }
  prove every choice: Choice {
    if is_firm(:weld(choice), evidence) { all.has(:weld(choice)) }
  }

  prove every scrap in evidence.scraps { all.has(:scrap(scrap)) }
  all
}

// Whether a clue is a date that rules out no missing bike, which a finding doesn't mention.
spec fn is_idle(clue: Clue, fleet: Fleet) -> Bool {
  clue is :tagged_on(_) and every bike in fleet.bikes {
    if bike.recovered_on is none { agrees(clue, fleet, bike) }
  }
}

fn clues(fleet: Fleet, evidence: Evidence) -> List<Clue> {
  claim every clue: Clue {
    result.has(clue) == (is_firm(clue, evidence) and not is_idle(clue, fleet))
  }

  claim every i in 1..result.size { result[i] is not :tagged_on(_) }

  if evidence.tag is some(tag)
      and fleet.bikes.any(bike => bike.is_missing() and bike.lost_on > tag.day) {
    return [Clue.tagged_on(tag.day)] + readings(evidence)
  }

  readings(evidence)
}

spec fn survivors(applied: [Clue], fleet: Fleet) -> [Bike] {
  fleet.bikes.filter(bike => survives(applied, fleet, bike))
}

pub fn reasons_for(fleet: Fleet, evidence: Evidence) -> List<Reason> {
  // The counts start from the missing bikes, and end at those of the verdict.
  spec missing = fleet.bikes.count(bike => bike.recovered_on is none)
  claim missing - result.sum(reason => reason.ruled_out) == evidence.fitting(fleet).size
  claim if result.last() is some(last) { last.left == evidence.fitting(fleet).size }
  claim result.size == clues(fleet, evidence).size
  claim every i, reason in result { is_reason_at(reason, clues(fleet, evidence), i, fleet) }

  all = clues(fleet, evidence)
  var bikes = fleet.missing(), reasons = List<Reason>()
  for at, clue in all {
    invariant bikes == survivors(all[..at], fleet)
    invariant reasons.size == at
      and every i, reason in reasons { is_reason_at(reason, all, i, fleet) }
    invariant missing - reasons.sum(reason => reason.ruled_out) == bikes.size

    proof one_more_clue(all[..at], clue, all[..at + 1], fleet)
    proof filter_same(bikes, bike => clue.fits(fleet, bike), bike => agrees(clue, fleet, bike))
    before = bikes.size
    bikes.retain(bike => clue.fits(fleet, bike))
    reasons.push(Reason { clue, ruled_out: before - bikes.size, left: bikes.size })
  }

  prove every bike in fleet.bikes {
    survives(all, fleet, bike) == (bike.is_missing() and evidence.allows_bike(fleet, bike))
  } by {
    clues_decide(fleet, evidence, bike)
  }

  proof filter_same(
    fleet.bikes,
    bike => survives(all, fleet, bike),
    bike => bike.is_missing() and evidence.allows_bike(fleet, bike),
  )
  reasons
}

// Whether a reason has the counts from before and after the clue at `i`.
spec fn is_reason_at(reason: Reason, all: [Clue], i: Int, fleet: Fleet) -> Bool {
  0 <= i < all.size
    and reason.clue == all[i]
    and reason.left == survivors(all[..i + 1], fleet).size
    and reason.ruled_out == survivors(all[..i], fleet).size - reason.left
}

// Whether taking back a clue takes the other with it, as it does its own follow-up.
spec fn goes_with(clue: Clue, other: Clue) -> Bool {
  other == clue
    or (other is :weld(choice)
      and premise(choice.feature) is some(needed)
      and clue == Clue.weld(needed))
}

// Whether this clue rules out a missing bike that would fit if it were taken back.
spec fn is_close_call(clue: Clue, fleet: Fleet, evidence: Evidence, bike: Bike) -> Bool {
  fleet.bikes.has(bike)
    and bike.recovered_on is none
    and not agrees(clue, fleet, bike)
    and every other: Clue {
      if is_firm(other, evidence) and not goes_with(clue, other) { agrees(other, fleet, bike) }
    }
}

pub fn close_calls(fleet: Fleet, evidence: Evidence) -> List<CloseCall> {
  claim every call in result {
    is_firm(call.clue, evidence) and not call.bikes.is_empty() and every bike: Bike {
      call.bikes.has(bike) == is_close_call(call.clue, fleet, evidence, bike)
    }
  }

  claim every clue: Clue {
    every bike in fleet.bikes {
      if is_firm(clue, evidence) and is_close_call(clue, fleet, evidence, bike) {
        any call in result { call.clue == clue }
      }
    }
  }

  all = clues(fleet, evidence)
  calls = all.map(clue => CloseCall { clue, bikes: kept_out_by(clue, fleet, evidence) })
  prove every i, clue in all { calls[i].clue == clue }
  calls.filter(call => not call.bikes.is_empty())
}

fn kept_out_by(clue: Clue, fleet: Fleet, evidence: Evidence) -> List<Bike> {
  proved require is_firm(clue, evidence)
  claim every bike: Bike {
    result.has(bike) == is_close_call(clue, fleet, evidence, bike)
  }

  rest = without(evidence, clue)
  prove every bike in fleet.bikes {
    rest.allows_bike(fleet, bike) == every other: Clue {
      if is_firm(other, rest) { agrees(other, fleet, bike) }
    }
  } by {
    clues_decide(fleet, rest, bike)
  }

  rest.fitting(fleet).filter(bike => not clue.fits(fleet, bike))
}

fn without(evidence: Evidence, clue: Clue) -> Evidence {
  proved require is_firm(clue, evidence)
  claim every other: Clue {
    is_firm(other, result) == (is_firm(other, evidence) and not goes_with(clue, other))
  }

  match clue {
    :tagged_on(_) => Evidence { ..evidence, tag: none }
    :weld(choice) => evidence.after(:cant_tell(choice.feature))
    :scrap(scrap) => Evidence {
      ..evidence,
      scraps: evidence.scraps.filter(other => other != scrap),
    }
  }
}

// The welded features that would tell some of these bikes from the rest.
pub fn differing_welds(fleet: Fleet, bikes: [Bike]) -> List<Feature> {
  spec used = choices_in_use(fleet, bikes)
  claim every feature in result {
    feature.is_welded and any one in used {
      any other in used {
        one != other and one.feature == feature and other.feature == feature
      }
    }
  }

  claim every one in used {
    every other in used {
      if one != other and one.feature == other.feature and one.feature.is_welded {
        result.has(one.feature)
      }
    }
  }

  in_use = choices_in_use(fleet, bikes)
  Feature.all.filter(feature => feature.is_welded and has_two_of(feature, in_use))
}

// The choices that any of these bikes was built with.
pub fn choices_in_use(fleet: Fleet, bikes: [Bike]) -> List<Choice> {
  claim every choice: Choice {
    result.has(choice) == any bike in bikes { was_built_with(fleet, bike, choice) }
  }

  batches = fleet.batches.filter(batch => bikes.any(bike => bike.batch == batch.code))
  Choice.all.filter(choice => batches.any(batch => batch.built.has(choice)))
}

fn has_two_of(feature: Feature, choices: [Choice]) -> Bool {
  choices.any(
    one => one.feature == feature
      and choices.any(other => other != one and other.feature == feature)
  )
}

// Likewise for the positions in their frame numbers, counting from 1.
pub fn differing_positions(bikes: [Bike]) -> List<Int> {
  claim every position in result { 1 <= position <= number_size }
  claim every at in 0..number_size {
    result.has(at + 1) == any one in bikes {
      any other in bikes { one.number()[at] != other.number()[at] }
    }
  }

  numbers = bikes.map(bike => bike.number())
  List.filled_by(number_size, i => i + 1).filter(position => {
    numbers.any(number => number[position - 1] != numbers[0][position - 1])
  })
}
