// Making a book from a backup's wrecks, and putting it in place of this one.
part of book

// Why a backup's wrecks can't go in a book.
pub type Flaw = repeated_tag(tag: Int) | two_closed_cases(plate: Int) | not_recovered(plate: Int)

pub fn Book.of(fleet: Fleet, entries: [Entry], tags_given: Int) -> Book {
  var book = Book { fleet, last_tag: max(0, tags_given) }
  for entry in entries { book.admit(entry) }
  book
}

fn Book.admit(edit self, entry: Entry) {
  number = entry.tag().number
  if @wrecks.has(number) { fail Flaw.repeated_tag(number) }
  if entry.closed_on() is some(plate) {
    if @closed_case(plate) is not none { fail Flaw.two_closed_cases(plate) }
    if not is_recovered(@fleet, plate) { fail Flaw.not_recovered(plate) }
  }

  @wrecks[number] = entry
  @last_tag = max(@last_tag, number)
}

// `work` is the case on the bench, and `tags_given` is the highest tag that this browser has given.
// A book that couldn't be read knows neither.
pub fn Book.restore(edit self, backup: Book, work: Case, tags_given: Int) {
  claim @fleet == backup.fleet and identical(@wrecks, backup.wrecks) and @bench.evidence.tag is none
  claim @last_tag >= backup.last_tag and @last_tag >= tags_given

  is_tagged_work = work.evidence.tag is not none and work.number >= @bench.number
  var bench = if is_tagged_work { copy work } else { copy @bench }
  if bench.evidence.tag is not none { bench.start_over(none) }
  self = Book { ..backup, last_tag: max(backup.last_tag, max(@last_tag, tags_given)), bench }
}
