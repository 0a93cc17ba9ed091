// Which batches and bikes fit what's known of a wreck. The promises that this keeps are proved in
// promises.stet.
import json { Json }
import time { Date }
import ./answers { Answer, Answers }
import ./features { Choice }
import ./fleet { Batch, Bike, Fleet }
import ./scraps { Scrap }

pub type TagNumber = Int where it >= 1, "must be 1 or more"

// A wreck was in the yard on the day of its tag, so it isn't a bike that has been seen since.
pub data Tag { number: TagNumber, day: Date }
pub Tag is Json

pub data Evidence { answers: Answers = Answers {}, scraps: List<Scrap> = [], tag: Tag? = none }
pub Evidence is Json

pub type Verdict = no_match | identified(Bike) | uncertain(List<Bike>)

pub fn Verdict.plates(self) -> List<Int> {
  match self {
    :no_match => []
    :identified(bike) => [bike.plate]
    :uncertain(bikes) => bikes.map(bike => bike.plate)
  }
}

pub fn Evidence.after(self, answer: Answer) -> Evidence {
  claim identical(result.answers, @answers.after(answer)) and result.scraps == @scraps
  claim result.tag == @tag

  Evidence { ..copy self, answers: @answers.after(answer) }
}

pub fn Evidence.is_empty(self) -> Bool {
  @answers.given.is_empty() and @scraps.is_empty() and @tag is none
}

pub fn Evidence.allows_batch(self, batch: Batch) -> Bool {
  claim result == every choice: Choice {
    if choice.feature.is_welded and @answers.shows(choice) { batch.built.has(choice) }
  }

  @answers.given.all((_, answer) => {
    :seen(choice) = answer else return true
    not (choice.feature.is_welded and @answers.shows(choice)) or batch.built.has(choice)
  })
}

pub fn Evidence.allows_number(self, number: Str) -> Bool {
  @scraps.all(scrap => scrap.find_in(number) is not none)
}

fn Evidence.allows_date(self, last_seen: Date) -> Bool {
  tag = @tag else return true
  last_seen <= tag.day
}

pub fn Evidence.allows_bike(self, fleet: Fleet, bike: Bike) -> Bool {
  @allows_date(bike.lost_on)
    and @allows_number(bike.number())
    and fleet.batches.any(batch => batch.code == bike.batch and @allows_batch(batch))
}

pub fn Evidence.batches(self, fleet: Fleet) -> List<Batch> {
  claim every batch: Batch {
    result.has(batch) == (fleet.batches.has(batch) and @allows_batch(batch))
  }

  fleet.batches.filter(batch => @allows_batch(batch))
}

// The missing bikes that fit, in the register's order.
pub fn Evidence.fitting(self, fleet: Fleet) -> List<Bike> {
  fleet.bikes.filter(bike => bike.is_missing() and @allows_bike(fleet, bike))
}

// Whether this is the one bike that fits. Most evidence fails the first test, which is quick.
pub fn Evidence.names(self, fleet: Fleet, bike: Bike) -> Bool {
  claim result == (@fitting(fleet) == [bike])

  @allows_bike(fleet, bike) and @fitting(fleet) == [bike]
}

// The bikes that would fit, if they were still missing.
pub fn Evidence.already_recovered(self, fleet: Fleet) -> List<Bike> {
  fleet.bikes.filter(bike => not bike.is_missing() and @allows_bike(fleet, bike))
}

pub fn Evidence.hints(self) -> List<Choice> {
  claim every choice: Choice {
    result.has(choice) == (@answers.shows(choice) and not choice.feature.is_welded)
  }

  @answers.seen().filter(choice => not choice.feature.is_welded)
}

// How many of the wreck's bolt-ons are what the records have for this bike.
pub fn Evidence.agreement(self, fleet: Fleet, bike: Bike) -> Int {
  claim 0 <= result <= @hints().size

  parts = fleet.parts_of(bike)
  @hints().count(hint => parts.has(hint))
}

// The missing bikes that fit, with those whose bolt-ons agree best first.
pub fn Evidence.candidates(self, fleet: Fleet) -> List<Bike> {
  claim is_permutation(result, @fitting(fleet))
  claim every i in 1..result.size {
    @agreement(fleet, result[i - 1]) >= @agreement(fleet, result[i])
  }

  @fitting(fleet).sorted_by(bike => -@agreement(fleet, bike))
}

pub fn Evidence.verdict(self, fleet: Fleet) -> Verdict {
  claim match result {
    :no_match => @fitting(fleet).is_empty()
    :identified(bike) => @fitting(fleet) == [bike]
    :uncertain(bikes) => bikes.size >= 2 and is_permutation(bikes, @fitting(fleet))
  }

  candidates = @candidates(fleet)
  match candidates.size {
    0 => :no_match
    1 => :identified(candidates[0])
    else => :uncertain(candidates)
  }
}
