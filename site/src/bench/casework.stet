// The case of the wreck that's on the bench, which outlasts a reload.
import json { Json }
import storage
import ../depot
import ../rules/answers { Answer }
import ../rules/evidence { Evidence }
import ../rules/features { Feature, premise }
import ../rules/questions { next_question }

data Case { evidence: Evidence = Evidence {} }
Case is Json

live saved = storage.slot("case", Case {})

// A question that the clerk has chosen, in place of the key's own.
var chosen: Feature? = none

pub live evidence = @saved.value.evidence
pub live seen = @evidence.answers.seen()
pub live batches = @evidence.batches(depot.fleet)
pub live candidates = @evidence.candidates(depot.fleet)

pub live question: Feature? = match @chosen {
  some(feature) if @evidence.answers.applies(feature) => feature
  else => next_question(depot.fleet, @evidence)
}

// An answer that has been set aside leads to the question that it depends on.
pub fn ask(feature: Feature) {
  @chosen = if @evidence.answers.applies(feature) { feature } else { premise(feature)?.feature }
  Window.focus("work")
}

pub fn give(answer: Answer) {
  @saved.change(case => case.evidence = case.evidence.after(answer))
  @chosen = none
}
