// What the book's claims mean. These are never run, and are kept apart from the code that they
// check, however alike they look, so that one slip can't change both.
part of book

// Whether two books have the same wrecks, leaving aside those with these tags.
spec fn same_but_for(before: Book, after: Book, tags: [Int]) -> Bool {
  every number: Int {
    tags.has(number) or identical(after.wrecks.get(number), before.wrecks.get(number))
  }
}

// Whether two cases have the same answers, scraps, tag, half-typed scrap and examiner.
spec fn has_same_work(before: Case, after: Case) -> Bool {
  identical(after.evidence, before.evidence)
    and after.draft == before.draft
    and after.examiner == before.examiner
}

spec fn is_from(entry: Entry, place: Str) -> Bool {
  not entry.place_today().is_blank() and unicode.trim(entry.place_today()) == place
}

spec fn is_mistyped(work: Case) -> Bool {
  not work.draft.typed.is_blank() and work.draft.scrap() is none
}

// Whether the scrap that's still in the field, if there is one, could be from this bike's number.
spec fn fits_typed(work: Case, bike: Bike) -> Bool {
  work.draft.typed.is_blank()
    or work.draft.scrap() is some(scrap) and scrap.find_in(bike.number()) is not none
}

spec fn is_closed_fairly(fleet: Fleet, entry: Entry) -> Bool {
  if entry.state is :closed(kept) {
    entry.case_today().draft.typed.is_blank()
      and entry.evidence().allows_bike(fleet, kept.named.bike)
  }
}

// Whether `filed` has all that was entered about a wreck, with any typed scrap added, and no more.
spec fn is_filed_as(work: Case, filed: Case) -> Bool {
  identical(filed.evidence.answers, work.evidence.answers)
    and filed.found_at == work.found_at
    and filed.examiner == work.examiner
    and every scrap: Scrap {
      is_typed = not work.draft.typed.is_blank() and work.draft.scrap() == scrap
      filed.evidence.scraps.has(scrap) == (work.evidence.scraps.has(scrap) or is_typed)
    }
}

// Whether the bench's wreck has kept its tag, or been given the next one, dated today.
spec fn has_its_tag(before: Book, today: Date, filed: Entry) -> Bool {
  filed.evidence().tag is some(tag) and match before.bench.evidence.tag {
    some(first) => tag == first
    none => tag.number == before.last_tag + 1 and tag.day == today
  }
}

// Whether each of a record's dates has come, or is one that its `original` already had.
spec fn is_dated_by(today: Date, bike: Bike, original: Bike?) -> Bool {
  (bike.lost_on <= today or original?.lost_on == bike.lost_on)
    and if bike.recovered_on is some(day) { day <= today or original?.recovered_on == day }
}
