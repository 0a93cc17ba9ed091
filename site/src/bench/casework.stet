// The case of the wreck that's on the bench, which outlasts a reload.
//
// The yard book says which wreck that is, so moving one takes a single save. The work that's done
// on it is saved here, so that a key press doesn't rewrite the whole book. Once the book has a case
// with a higher number, this one no longer counts. Renaming its place is one save in the same way.
import ../depot
import ../rules/answers { Answer }
import ../rules/book { Book }
import ../rules/cases { Case, Draft }
import ../rules/features { Feature, premise }
import ../rules/questions { next_question }
import ../rules/refusals { Refusal }
import ../rules/scraps { Mistake, Scrap }
import ../rules/wrecks { Wreck }
import ../saves

pub table Step | title: Str {
  questions    | "Questions"
  number       | "Frame number"
  finding      | "Finding"
}

pub var step = Step.questions

// A question that the clerk has chosen, in place of the key's own.
var chosen: Feature? = none

// Why the scrap that's typed couldn't be added.
pub var mistake: Mistake? = none

pub live is_unreadable = saves.is_case_unreadable

pub live whole_case = if saves.case.number < depot.book.bench.number {
  depot.book.bench
} else {
  saves.case
}

pub live case_number = @whole_case.number
pub live evidence = @whole_case.evidence
pub live seen = @evidence.answers.seen()
pub live batches = @evidence.batches(depot.fleet)
pub live candidates = @evidence.candidates(depot.fleet)
pub live verdict = @evidence.verdict(depot.fleet)
pub live practice = @whole_case.practice
pub live draft = @whole_case.draft
pub live found_at = @whole_case.found_at
pub live examiner = @whole_case.examiner

pub live question: Feature? = match @chosen {
  some(feature) if @evidence.answers.applies(feature) => feature
  else => next_question(depot.fleet, @evidence)
}

// The feature that the clerk is being asked to look at just now.
pub live in_view: Feature? = if @step == :questions { @question } else { none }

// A scrap that's typed but not yet added mustn't be left out of the finding.
pub fn show(next: Step) {
  is_ready = next != :finding or @draft.typed.is_blank() or add_draft()
  @step = if is_ready { next } else { :number }
}

// The button that led to the step is about to go, so the focus needs somewhere else to be.
pub fn go_to(next: Step) {
  show(next)
  Window.focus("work")
}

// An answer that has been set aside leads to the question that it depends on.
pub fn ask(feature: Feature) {
  @chosen = if @evidence.answers.applies(feature) { feature } else { premise(feature)?.feature }
  go_to(:questions)
}

// What was meant for one wreck never goes into the case of the next.
fn change(make_change: pure fn(edit Case)) {
  shown = copy @whole_case
  saves.change_case(case => {
    if case.number < shown.number { case = copy shown }
    if case.number == shown.number { make_change(edit case) }
  })
}

pub fn give(answer: Answer) {
  change(case => case.give(answer))
  @chosen = none
}

pub fn set_draft(edited: Draft) {
  change(case => case.set_draft(edited))
  @mistake = none
}

// Returns false if what's typed isn't a scrap.
pub fn add_draft() -> Bool {
  scrap = scraps.parse(@draft.typed, @draft.place) catch problem {
    @mistake = problem
    return false
  }

  change(case => case.add_scrap(scrap))
  set_draft(Draft {})
  true
}

pub fn remove_scrap(scrap: Scrap) { change(case => case.remove_scrap(scrap)) }

pub fn set_found_at(place: Str) { change(case => case.set_found_at(place)) }

pub fn set_examiner(name: Str) { change(case => case.set_examiner(name)) }

// The yard book, with the work that has been done on the bench since it was saved.
pub fn current_book() -> Book { depot.book.caught_up(@whole_case) }

pub fn has_work() -> Bool { @whole_case.has_work() }

pub fn start_over(practice: Wreck? = none) {
  change(case => case.start_over(practice))
  begin()
  Window.focus("work")
}

fn begin() {
  (@chosen, @mistake) = (none, none)
  show(:questions)
}

// The case as it's saved, since a tab whose save failed doesn't hear what the others have added.
pub fn latest() -> Case {
  if depot.is_unreadable { fail Refusal.unreadable }
  saves.sync_case()
  @whole_case
}

// The case to move off the bench, which has to be the one that the clerk is looking at.
pub fn hand_over() -> Case {
  shown = copy @whole_case
  if latest() != shown { fail Refusal.case_changed }
  shown
}

// Goes on from the book's copy of the case, if that's the newer.
pub fn carry_on() {
  change(_ => {})
}

// Starts work on the case that the book has just put on the bench.
pub fn take_up() {
  carry_on()
  begin()
}
