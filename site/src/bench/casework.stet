// The case of the wreck that's on the bench, which outlasts a reload.
//
// The yard book says which wreck that is, so moving one takes a single save. The work that's done
// on it is saved apart, so that a key press doesn't rewrite the whole book. Once the book has a
// case with a higher number, this one no longer counts. Renaming its place is one save in the same
// way.
import ../clock { today }
import ../depot
import ../rules/answers { Answer }
import ../rules/book { Book }
import ../rules/cases { Case, Draft }
import ../rules/features { Feature, premise }
import ../rules/fleet { Bike }
import ../rules/places { PlaceName }
import ../rules/practice_wrecks { PracticeWreck }
import ../rules/questions { next_question }
import ../rules/refusals { Refusal }
import ../rules/scraps { Mistake, Scrap }
import ../saves

pub table Step | title: Str {
  questions    | "Questions"
  number       | "Frame number"
  finding      | "Finding"
}

pub var step = Step.questions

// A question that the clerk has chosen, in place of the key's own.
var chosen: Feature? = none

// Why the scrap that's typed couldn't be added.
pub var mistake: Mistake? = none

pub live is_unreadable = saves.is_case_unreadable

pub live whole_case = if saves.case.number < depot.book.bench.number {
  depot.book.bench
} else {
  saves.case
}

pub live case_number = @whole_case.number
pub live evidence = @whole_case.evidence
pub live seen = @evidence.answers.seen()
pub live batches = @evidence.batches(depot.fleet)
pub live candidates = @evidence.candidates(depot.fleet)
pub live verdict = @evidence.verdict(depot.fleet)
pub live practice = @whole_case.practice
pub live draft = @whole_case.draft
pub live found_at = @whole_case.found_at
pub live examiner = @whole_case.examiner

pub live question: Feature? = match @chosen {
  some(feature) if @evidence.answers.applies(feature) => feature
  else => next_question(depot.fleet, @evidence)
}

// The feature that the clerk is being asked to look at just now.
pub live in_view: Feature? = if @step == :questions { @question } else { none }

// A scrap that's typed but not yet added mustn't be left out of the finding.
pub fn show(next: Step) {
  is_ready = next != :finding or @draft.typed.is_blank() or submit_draft()
  @step = if is_ready { next } else { :number }
}

// The button that led to the step is about to go, so the focus needs somewhere else to be.
pub fn go_to(next: Step) {
  show(next)
  Window.focus("work")
}

// An answer that has been set aside leads to the question that it depends on.
pub fn ask(feature: Feature) {
  @chosen = if @evidence.answers.applies(feature) { feature } else { premise(feature)?.feature }
  go_to(:questions)
}

// What was meant for one wreck never goes into the case of the next.
fn change(make_change: pure fn(edit Case)) {
  shown = copy @whole_case
  saves.change_case(case => {
    replace_if_older(edit case, shown)
    if case.number == shown.number { make_change(edit case) }
  })
}

fn replace_if_older(edit saved: Case, shown: Case) {
  if saved.number < shown.number { saved = copy shown }
}

pub fn give(answer: Answer) {
  change(case => case.give(answer))
  @chosen = none
}

pub fn set_draft(edited: Draft) {
  change(case => case.set_draft(edited))
  @mistake = none
}

// Does what "Add scrap" does. Returns false, and shows the mistake, if the field doesn't hold a
// scrap.
pub fn submit_draft() -> Bool {
  scrap = @draft.parse() catch problem {
    @mistake = problem
    return false
  }

  change(case => case.add_typed_scrap(scrap))
  @mistake = none
  true
}

pub fn remove_scrap(scrap: Scrap) { change(case => case.remove_scrap(scrap)) }

pub fn set_found_at(place: Str) { change(case => case.set_found_at(place)) }

pub fn set_examiner(name: Str) { change(case => case.set_examiner(name)) }

// The yard book, with the work that has been done on the bench since it was saved.
pub fn current_book() -> Book { depot.book.caught_up(@whole_case) }

pub fn has_work() -> Bool { @whole_case.has_work() }

pub fn start_over(practice: PracticeWreck? = none) {
  change(case => case.start_over(practice))
  go_to_first_step()
  Window.focus("work")
}

fn go_to_first_step() {
  (@chosen, @mistake) = (none, none)
  show(:questions)
}

// The rest are the changes to the yard book that involve the bench. Each gives the book the work
// that's been done here, and then goes on with the case that the book leaves on the bench.

// Returns the number of the wreck's tag.
pub fn shelve(practice: PracticeWreck?) -> Int {
  move_wreck(work => depot.shelve(work, today(), practice))
}

// Returns the number of the wreck that was shelved to make room, if one was.
pub fn put_on_bench(number: Int) -> Int? {
  move_wreck(work => depot.put_on_bench(number, work, today()))
}

// Returns the number of the case's tag.
pub fn close(bike: Bike) -> Int { move_wreck(work => depot.close(work, bike, today())) }

// The wreck stays on the bench, at the same step. Returns how many wrecks were renamed.
pub fn rename_place(place: Str, new_name: PlaceName) -> Int {
  sync_with_other_tabs()
  count = depot.rename_place(place, new_name, @whole_case)
  save_case_from_book()
  count
}

// Unlike the others, this has to work when the book can't be read.
pub fn restore(backup: Book) {
  work = copy @whole_case
  depot.restore(backup, work)
  if @whole_case == work { return }
  save_case_from_book()
  go_to_first_step()
}

// The wreck that leaves the bench has to be just as the clerk sees it.
fn move_wreck<R: Owned>(make_move: fn(Case) -> R fails Refusal) -> R {
  shown = copy @whole_case
  sync_with_other_tabs()
  if @whole_case != shown { fail Refusal.case_changed }
  outcome = make_move(shown)
  save_case_from_book()
  go_to_first_step()
  outcome
}

// A tab whose save failed doesn't hear what the others have added, so its work mustn't be filed.
fn sync_with_other_tabs() {
  if depot.is_unreadable { fail Refusal.unreadable }
  saves.sync_case()
}

fn save_case_from_book() {
  shown = copy @whole_case
  saves.change_case(case => replace_if_older(edit case, shown))
}
