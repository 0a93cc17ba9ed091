import ./cases { Draft }
import ./depots { day_number }
import ./eelbrook { eelbrook }
import ./features { Choice }
import ./wrecks { dredge }

const today = day_number(300)

fn work_on(edit book: Book, seen: [Choice], typed: Str = "") {
  var case = copy book.bench
  for choice in seen { case.give(:seen(choice)) }
  case.set_draft(Draft { typed })
  expect book.catch_up(case)
}

test "a wreck keeps its first tag, and a discarded wreck's isn't given again" {
  var book = Book(eelbrook)
  work_on(edit book, [:beam])
  expect book.shelve(today) == 1
  work_on(edit book, [:diamond], typed: "27")
  expect book.put_on_bench(1, day_number(301)) == 2
  expect book.wrecks[2].case.evidence.scraps.size == 1
  expect book.discard(copy book.wrecks[1]) fails Refusal.case_changed
  book.discard(copy book.wrecks[2])
  expect book.shelve(day_number(302)) == 1 and book.wrecks[1].tag().day == today
  work_on(edit book, [:rack])
  expect book.shelve(today) == 3
}

test "an empty bench, a practice wreck and a mistyped scrap aren't shelved" {
  var book = Book(eelbrook)
  expect book.shelve(today) fails Refusal.no_real_work
  work_on(edit book, [:beam], typed: "3/")
  expect book.shelve(today) fails Refusal.bad_scrap
  work_on(edit book, [])
  expect book.shelve(today, practice: dredge(eelbrook, 1)) == 1
  work_on(edit book, [:beam])
  expect book.shelve(today) fails Refusal.no_real_work
  expect book.put_on_bench(1, today) is none
}

test "work on a wreck that has left the bench isn't taken for the next one's" {
  var book = Book(eelbrook)
  work_on(edit book, [:beam])
  earlier = copy book.bench
  _ = book.shelve(today)
  expect not book.catch_up(earlier) and not book.bench.has_work()
}
