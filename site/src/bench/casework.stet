// The case of the wreck that's on the bench, which outlasts a reload.
import storage
import ../depot
import ../rules/answers { Answer }
import ../rules/cases { Case, Draft }
import ../rules/features { Feature, premise }
import ../rules/questions { next_question }
import ../rules/scraps { Mistake, Scrap }
import ../rules/wrecks { Wreck }

pub table Step | title: Str {
  questions    | "Questions"
  number       | "Frame number"
  finding      | "Finding"
}

live saved = storage.slot("case", Case())

pub var step = Step.questions

// A question that the clerk has chosen, in place of the key's own.
var chosen: Feature? = none

// Why the scrap that's typed couldn't be added.
pub var mistake: Mistake? = none

pub live is_unreadable = @saved.is_unreadable
pub live whole_case = @saved.value
pub live case_number = @saved.value.number
pub live evidence = @saved.value.evidence
pub live seen = @evidence.answers.seen()
pub live batches = @evidence.batches(depot.fleet)
pub live candidates = @evidence.candidates(depot.fleet)
pub live verdict = @evidence.verdict(depot.fleet)
pub live practice = @saved.value.practice
pub live draft = @saved.value.draft
pub live found_at = @saved.value.found_at
pub live examiner = @saved.value.examiner

pub live question: Feature? = match @chosen {
  some(feature) if @evidence.answers.applies(feature) => feature
  else => next_question(depot.fleet, @evidence)
}

// The feature that the clerk is being asked to look at just now.
pub live in_view: Feature? = if @step == :questions { @question } else { none }

// A scrap that's typed but not yet added mustn't be left out of the finding.
pub fn show(next: Step) {
  is_ready = next != :finding or @draft.typed.is_blank() or add_draft()
  @step = if is_ready { next } else { :number }
}

// The button that led to the step is about to go, so the focus needs somewhere else to be.
pub fn go_to(next: Step) {
  show(next)
  Window.focus("work")
}

// An answer that has been set aside leads to the question that it depends on.
pub fn ask(feature: Feature) {
  @chosen = if @evidence.answers.applies(feature) { feature } else { premise(feature)?.feature }
  go_to(:questions)
}

pub fn give(answer: Answer) {
  @saved.change(case => case.give(answer))
  @chosen = none
}

pub fn set_draft(edited: Draft) {
  @saved.change(case => case.set_draft(edited))
  @mistake = none
}

// Returns false if what's typed isn't a scrap.
pub fn add_draft() -> Bool {
  scrap = scraps.parse(@draft.typed, @draft.place) catch problem {
    @mistake = problem
    return false
  }

  @saved.change(case => case.add_scrap(scrap))
  set_draft(Draft {})
  true
}

pub fn remove_scrap(scrap: Scrap) { @saved.change(case => case.remove_scrap(scrap)) }

pub fn set_found_at(place: Str) { @saved.change(case => case.set_found_at(place)) }

pub fn set_examiner(name: Str) { @saved.change(case => case.set_examiner(name)) }

pub fn has_work() -> Bool { @saved.value.has_work() }

pub fn start_over(practice: Wreck? = none) {
  @saved.change(case => case.start_over(practice))
  (@chosen, @mistake) = (none, none)
  go_to(:questions)
}
