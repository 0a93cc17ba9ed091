// A table's search has to go by what its rows show, whichever column that's in. So these tests take
// their words and their answers from the screen, and know nothing of how a row is made.
import json
import random { Rng }
import test_tabs { BrowserTab, css, open_tab }
import time { Date }
import ./clerk { all_saved, search }
import ./rules/book { Book }
import ./rules/depots { pick }
import ./rules/eelbrook { eelbrook }
import ./rules/fleet { Bike, Fleet }
import ./rules/scraps

with test_tabs

const yard_count = 4
const places: List<Text> = ["", "Weir", "Lock Nine", "St. Anne's"]

// A day is also found by its figures, and this one has none but those that it shows.
const today = Date.parse("2027-02-02") else panic("not a date")

test "the Yard's search goes by what its rows show" {
  set_time_limit(240s)
  search_for_each_word("yard", made_up_book(each(0..yard_count)))
}

test "the register's search goes by what its rows show" {
  set_time_limit(240s)
  search_for_each_word("register", made_up_book(0, bike_count: 20))
}

// Each word has to give just the rows that show it, in their order, and change nothing.
fn search_for_each_word(screen: Str, records: Book) {
  tab = open_tab("/?screen={screen}")
  tab.store(:unsent, "fleet", json.encode(records))
  saved = all_saved(tab)
  (names, shown) = (search(tab, ""), tab.texts(css("tbody tr")))
  texts = List.filled_by(names.size, i => (copy names[i], text_without_buttons(tab, i)))

  // The buttons' words, and the plates that are only counted, mustn't find their rows.
  plates = records.fleet.bikes.map(bike => "{bike.plate}")
  all_words = (shown + plates).join(" ")
  for word in Set.of(all_words.words().list()) {
    showing = texts.filter(((_, text)) => text.lower_ascii().contains(word.lower_ascii()))
    expect search(tab, word) == showing.map(((name, _)) => name)
  }

  expect search(tab, "") == names and tab.texts(css("tbody tr")) == shown
  expect all_saved(tab) == saved
}

test "the made-up yards that are searched have every kind of row" {
  set_time_limit(120s)
  tab = open_tab("/?screen=yard")
  var shown = ""
  for seed in 0..yard_count {
    tab.store(:unsent, "fleet", json.encode(made_up_book(seed)))
    shown += tab.texts(css("tbody tr")).join(" ")
  }

  for phrase in [
    "Shelved", "On the bench", "Closed", "History", "This is bike", "any of", "No missing bike",
    "The same bike", "Check again: bike ", "Check again: bikes", "bikes would fit",
  ] {
    expect shown.contains(phrase)
  }
}

fn text_without_buttons(tab: BrowserTab, index: Int) -> Text {
  row = "tbody tr:nth-child({index + 1})"
  var text = tab.texts(css(row))[0]
  for label in tab.texts(css("{row} button, {row} .button")) { text = text.replace(label, "") }
  text
}

// The bikes are reported one at a time, so a case is often closed on a scrap that later ones fit.
// The wrecks fit on one page.
fn made_up_book(seed: Int, bike_count: Int = 36) -> Book {
  var rng = random.new(seed)
  var records = Book(Fleet.of(eelbrook.batches, []))
  for i, bike in rng.sample(eelbrook.bikes, bike_count) {
    records.report(bike, today)
    if i < 16 { add_wreck(edit records, bike.number(), edit rng) }
    if i < 8 { add_wreck(edit records, bike.number(), edit rng) }
  }

  shelved = records.wrecks.keys().filter(number => records.is_shelved(number))
  if rng.choice(shelved) is some(number) { _ = records.put_on_bench(number, today) }
  records
}

fn add_wreck(edit records: Book, number: Str, edit rng: Rng) {
  var work = copy records.bench
  work.add_scrap(scraps.parse(number[..pick([1, 2, 7], edit rng)], :anywhere))
  work.set_found_at(pick(places, edit rng))
  expect records.catch_up(work)
  if work.evidence.verdict(records.fleet) is :identified(bike) and rng.below(3) > 0 {
    _ = records.close(bike, today)
    recovered = Bike { ..bike, recovered_on: today }
    if rng.below(4) == 0 { records.report_again(recovered, "Quay", today, today) }
  } else {
    _ = records.shelve(today)
  }
}
