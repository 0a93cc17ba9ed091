// The yard book: every tagged wreck, along with the records and the bench. They're one value so
// that an action which touches several of them is saved whole.
//
// This file has what's true of every book. Each kind of action has a part of its own, in book/.
import json { Json }
import time { Date }
import unicode
import ./cases { Case }
import ./entries { Entry }
import ./evidence { Evidence, Tag, Verdict }
import ./findings { Grounds, KeptFinding, Leaning, Mention, NamedBike, Plates }
import ./fleet { Batch, Bike, Fleet, Name }
import ./places { PlaceName, place_named, spellings }
import ./practice_wrecks { PracticeWreck }
import ./reasons { close_calls, reasons_for }
import ./refusals { Refusal }
import ./scraps { Scrap }

part book/moves, book/recoveries, book/renaming, book/records, book/grounds, book/restoring
part book/specs

pub type Book {
  pub readonly fleet: Fleet,
  // Each is under its tag's number. One that's on the bench stays here too.
  pub readonly wrecks: Map<Int, Entry> = Map(),
  pub readonly last_tag: Int = 0,
  pub readonly bench: Case = Case(),
}
  claim @last_tag >= 0
  claim every number, entry in @wrecks {
    entry.evidence().tag?.number == number and number <= @last_tag
  }
  claim if @bench.tag_number() is some(number) {
    @wrecks.get(number) is some(entry) and entry.case_today() == @bench and entry.state == :open
  }
  // A bike has at most one closed case, and is recovered for as long as it has one.
  // allow(slow-guard): Cases are closed by hand, so there are hundreds.
  claim every one, entry in @wrecks {
    if entry.closed_on() is some(plate) {
      is_recovered(@fleet, plate)
        and every another, other in @wrecks { one == another or other.closed_on() != plate }
    }
  }
  // A new tag is always the one after the last, so none is reused.
  claim every method { @last_tag >= old @last_tag }
  // A kept finding never changes, and nor does the case that it's drawn with.
  claim every method except [reopen, restore] {
    every number, entry in old @wrecks {
      if entry.state is :closed(kept) | :history(kept) {
        @wrecks.get(number) is some(now)
          and identical(now.case_as_closed(), entry.case_as_closed())
          and (now.state == entry.state or now.state == :history(kept))
      }
    }
  }
  // A change to the records touches no wreck's case.
  claim every method except [
    admit,
    catch_up,
    file,
    shelve,
    put_on_bench,
    discard,
    close,
    reopen,
    rename_place,
    restore,
  ] {
    identical(@bench, old @bench) and every number, entry in old @wrecks {
      @wrecks.get(number) is some(now) and identical(now.case_today(), entry.case_today())
    }
  }
  // A case is only closed on a bike that fits all of its evidence, with no scrap left in the field.
  claim every method except [admit, restore] {
    every number, entry in @wrecks {
      (old @wrecks).get(number)?.state == entry.state or is_closed_fairly(@fleet, entry)
    }
  }
  // Only these put a date in a bike's record. Each but `restore` claims that its day has come.
  claim every method except [report, correct_bike, report_again, close, restore] {
    every bike in @fleet.bikes {
      any was in old @fleet.bikes { was == bike or (Bike { ..was, recovered_on: none }) == bike }
    }
  }

// Before there was a yard, only the fleet was saved.
pub Book is Json {
  is_saved = true
  version = 2
  fn upgrade(take old: Fleet) -> Book { Book { fleet: old } }
}

pub fn Book.new(fleet: Fleet) -> Book { Book { fleet } }

fn is_recovered(fleet: Fleet, plate: Int) -> Bool {
  fleet.bikes.any(bike => bike.plate == plate and bike.recovered_on is not none)
}

// The number of the bike's closed case.
pub fn Book.closed_case(self, plate: Int) -> Int? {
  claim match result {
    some(number) => @wrecks.get(number) is some(entry) and entry.closed_on() == plate
    none => every _, entry in @wrecks { entry.closed_on() != plate }
  }

  for number, entry in @wrecks {
    if entry.closed_on() == plate { return number }
  }

  none
}

pub fn Book.is_shelved(self, number: Int) -> Bool {
  @wrecks.get(number) is some(entry) and entry.state is :open and @bench.tag_number() != number
}
