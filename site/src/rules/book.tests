import json
import ./cases { Draft }
import ./depots { day_number }
import ./eelbrook { eelbrook }
import ./features { Choice }
import ./practice_wrecks { dredge }

const today = day_number(300)

fn work_on(edit book: Book, seen: [Choice], typed: Str = "") {
  var case = copy book.bench
  for choice in seen { case.give(:seen(choice)) }
  case.set_draft(Draft { typed })
  expect book.catch_up(case)
}

test "a wreck keeps its first tag, and a discarded wreck's isn't given again" {
  var book = Book(eelbrook)
  work_on(edit book, [:beam])
  expect book.shelve(today) == 1
  work_on(edit book, [:diamond], typed: "27")
  expect book.put_on_bench(1, day_number(301)) == 2
  expect book.wrecks[2].evidence().scraps.size == 1
  expect book.discard(copy book.wrecks[1]) fails Refusal.case_changed
  book.discard(copy book.wrecks[2])
  expect book.shelve(day_number(302)) == 1 and book.wrecks[1].tag().day == today
  work_on(edit book, [:rack])
  expect book.shelve(today) == 3
}

test "an empty bench, a practice wreck and a mistyped scrap aren't shelved" {
  var book = Book(eelbrook)
  expect book.shelve(today) fails Refusal.no_real_work
  work_on(edit book, [:beam], typed: "3/")
  expect book.shelve(today) fails Refusal.bad_scrap
  work_on(edit book, [])
  expect book.shelve(today, practice: dredge(eelbrook, 1)) == 1
  work_on(edit book, [:beam])
  expect book.shelve(today) fails Refusal.no_real_work
  expect book.put_on_bench(1, today) is none
}

test "work on a wreck that has left the bench isn't taken for the next one's" {
  var book = Book(eelbrook)
  work_on(edit book, [:beam])
  earlier = copy book.bench
  _ = book.shelve(today)
  expect not book.catch_up(earlier) and not book.bench.has_work()
}

test "work from before a place was renamed can't bring its old name back" {
  var book = Book(eelbrook)
  var work = copy book.bench
  work.set_found_at("Wier")
  expect book.catch_up(work) and book.shelve(today) == 1 and book.put_on_bench(1, today) is none
  earlier = copy book.bench
  expect book.rename_place("Wier", "Weir") == 1
  expect not book.catch_up(earlier) and book.bench.found_at == "Weir"
}

// As the build before "Rename a place" saved it, with W1 closed and W2 on the bench.
const older_book = concat([
  `{"stet_version":2,"fleet":{"batches":[{"code":"TD","name":"Tollgate Mule","year":2025,`,
  `"built":["beam","bowed_stays","gusset","long_slot","eye_lug","closed_hole","cable_ports",`,
  `"rack","one_leg","handle_saddle","crate","keypad_lock"]}],"bikes":[{"plate":4567,"batch":"TD",`,
  `"serial":"23915","lost_on":"2026-09-20","last_dock":"Infirmary","refits":[],`,
  `"recovered_on":"2027-03-01"}]},"wrecks":[[1,{"case":{"number":1,"evidence":{"answers":`,
  `{"given":[]},"scraps":[],"tag":{"number":1,"day":"2027-03-01"}},"draft":{"typed":"",`,
  `"place":"anywhere"},"found_at":"Wier","examiner":""},"state":{"closed":{"day":"2027-03-01",`,
  `"named":{"bike":{"plate":4567,"batch":"TD","serial":"23915","lost_on":"2026-09-20",`,
  `"last_dock":"Infirmary","refits":[]},"batch_name":"Tollgate Mule","year":2025,"parts":["beam",`,
  `"bowed_stays","gusset","long_slot","eye_lug","closed_hole","cable_ports","rack","one_leg",`,
  `"handle_saddle","crate","keypad_lock"]},"grounds":{"missing":1,"reasons":[],"leanings":[],`,
  `"already_recovered":{"named":[]},"rivals":[]}}}}],[2,{"case":{"number":4,"evidence":{"answers":`,
  `{"given":[]},"scraps":[],"tag":{"number":2,"day":"2027-03-28"}},"draft":{"typed":"",`,
  `"place":"anywhere"},"found_at":" Wier","examiner":""},"state":"open"}]],"last_tag":2,`,
  `"bench":{"number":4,"evidence":{"answers":{"given":[]},"scraps":[],"tag":{"number":2,`,
  `"day":"2027-03-28"}},"draft":{"typed":"","place":"anywhere"},"found_at":" Wier","examiner":""}}`,
]).utf8_lossy()

test "a book that was saved before places could be renamed still opens, and can have one renamed" {
  var book = json.decode_saved<Book>(older_book)
  expect json.encode(book) == older_book and book.places() == ["Wier"]
  expect book.rename_place("Wier", "Weir") == 2 and book.places() == ["Weir"]
  expect book.wrecks[1].case_as_closed()?.found_at == "Wier"
}

test "a closed case is saved as it was closed, with its place's new name beside it" {
  var book = json.decode_saved<Book>(older_book)
  _ = book.rename_place("Wier", "Weir")
  saved = json.encode(book)
  entry = json.parse(saved).at("wrecks").item(0).item(1).json()
  as_closed = json.parse(older_book).at("wrecks").item(0).item(1).json()
  expect entry == as_closed[..as_closed.size - 1] + `,"renamed_to":"Weir"}`
  expect json.decode_saved<Book>(saved) == book
}
