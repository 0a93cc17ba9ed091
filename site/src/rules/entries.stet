// One tagged wreck, as the yard book has it.
//
// A place can be renamed after a case is closed, and a kept finding never changes. So a closed
// case's place has two names, and only this file knows how they're stored. Other files ask for
// `place_today` or `case_today`, or else for `case_as_closed`, which goes with the kept finding.
import json { Json }
import ./cases { Case }
import ./evidence { Evidence, Tag }
import ./findings { KeptFinding }

// A closed case becomes history if its bike goes missing again.
pub type State = open | closed(KeptFinding) | history(KeptFinding)

pub type Entry {
  // Closing fixes this, along with its "Found at".
  case: Case,
  pub readonly state: State = :open,
  // The name that the place has been given since then, if any.
  renamed_to: Text? = none,
}
  where case.evidence.tag is not none and case.practice is none, "must be a real wreck with a tag",
    renamed_to is none or state is not :open, "must have its place in its case while it's open"

pub State is Json
pub Entry is Json

pub fn Entry.open(take case: Case) -> Entry { Entry { case } }

pub fn Entry.closed(take case: Case, take kept: KeptFinding) -> Entry {
  Entry { case, state: :closed(kept) }
}

pub fn Entry.evidence(self) -> read Evidence { @case.evidence }

pub fn Entry.tag(self) -> Tag { @case.evidence.tag else panic("every entry has a tag") }

// Where the wreck was found, by the name that the place has today.
pub fn Entry.place_today(self) -> Str { @renamed_to else @case.found_at }

// The wreck's case, with today's name for its place.
pub fn Entry.case_today(self) -> Case {
  // The book's claims go by this too, so it needs one of its own.
  claim result.found_at == @place_today() and identical(result.evidence, @case.evidence)
  claim (result.number, result.draft, result.examiner, result.practice)
    == (@case.number, @case.draft, @case.examiner, @case.practice)

  var case = copy @case
  if @renamed_to is some(place) { case.set_found_at(place) }
  case
}

// The case that the kept finding is drawn with, which has the name that its place had on that day.
pub fn Entry.case_as_closed(self) -> read Case? {
  if @state is :open { none } else { @case }
}

pub fn Entry.kept_finding(self) -> read KeptFinding? {
  match @state {
    :open => none
    :closed(finding) | :history(finding) => finding
  }
}

// The plate of the bike, if the case is closed.
pub fn Entry.closed_on(self) -> Int? {
  :closed(finding) = @state else return none
  finding.named.bike.plate
}

pub fn Entry.renamed(self, place: Str) -> Entry {
  claim result.place_today() == place

  var entry = copy self
  if @state is :open { entry.case.set_found_at(place) } else { entry.renamed_to = place.text() }
  entry
}

// Only a closed case becomes history.
pub fn Entry.turn_to_history(edit self) {
  if @state is :closed(finding) { @state = :history(finding) }
}
