// The case of one wreck. No other module can write its fields, so the page's handlers have to go
// through the methods here, and app.stet says which of them may call what.
import json { Json }
import ./answers { Answer }
import ./evidence { Evidence, Tag }
import ./practice_wrecks { PracticeWreck }
import ./scraps { Alignment, Scrap }

// A scrap that's being typed, and hasn't been added yet.
pub data Draft { typed: Text = "", alignment: Alignment = :anywhere }
pub Draft is Json { alignment as "place" }

// Fails with the clerk's mistake. A blank is one, since it has nothing legible.
pub fn Draft.parse(self) -> Scrap { scraps.parse(@typed, @alignment) }

pub fn Draft.scrap(self) -> Scrap? {
  @parse() catch _ { return none }
}

pub type Case {
  // Goes up whenever the bench is cleared, another wreck is put on it, or its place is renamed.
  pub readonly number: Int = 1,
  pub readonly evidence: Evidence = Evidence {},
  pub readonly draft: Draft = Draft {},
  pub readonly found_at: Text = "",
  pub readonly examiner: Text = "",
  pub readonly practice: PracticeWreck? = none,
}
  claim every method except [give, start_over] {
    identical(@evidence.answers, old @evidence.answers)
  }
  claim every method except [add_scrap, add_typed_scrap, settle_draft, remove_scrap, start_over] {
    @evidence.scraps == old @evidence.scraps
  }
  claim every method except [set_draft, add_typed_scrap, settle_draft, start_over] {
    @draft == old @draft
  }
  claim every method except [start_over] { @evidence.tag == old @evidence.tag }
  claim every method except [start_over] { @number == old @number and @practice == old @practice }

pub Case is Json

pub fn Case.new() -> Case { Case {} }

pub fn Case.tag_number(self) -> Int? { @evidence.tag?.number }

// A wreck that already has a tag keeps it.
pub fn Case.tagged(self, fresh: Tag) -> Case {
  Case { ..self, evidence: Evidence { ..@evidence, tag: @evidence.tag else fresh } }
}

// This case, as the next on the bench after another.
pub fn Case.following(self, other: Case) -> Case { Case { ..self, number: other.number + 1 } }

pub fn Case.give(edit self, answer: Answer) {
  claim identical(@evidence, (old @evidence).after(answer))
  claim @found_at == old @found_at and @examiner == old @examiner

  @evidence = @evidence.after(answer)
}

pub fn Case.add_scrap(edit self, scrap: Scrap) {
  claim every other: Scrap {
    @evidence.scraps.has(other) == (other == scrap or (old @evidence.scraps).has(other))
  }

  if not @evidence.scraps.has(scrap) { @evidence.scraps.push(scrap) }
}

pub fn Case.remove_scrap(edit self, scrap: Scrap) {
  claim every other: Scrap {
    @evidence.scraps.has(other) == (other != scrap and (old @evidence.scraps).has(other))
  }

  @evidence.scraps.retain(other => other != scrap)
}

pub fn Case.set_draft(edit self, draft: Draft) { @draft = draft }

// `scrap` is what the draft reads as. It's added, and the field is emptied.
pub fn Case.add_typed_scrap(edit self, scrap: Scrap) {
  claim @draft == Draft {} and every other: Scrap {
    @evidence.scraps.has(other) == (other == scrap or (old @evidence.scraps).has(other))
  }

  @add_scrap(scrap)
  @draft = Draft {}
}

// Leaves nothing waiting in the field, before a case is filed. Returns false, and changes nothing,
// if something is typed that isn't a scrap.
pub fn Case.settle_draft(edit self) -> Bool {
  if @draft.typed.is_blank() { return true }
  @add_typed_scrap(@draft.scrap() else return false)
  true
}

pub fn Case.set_found_at(edit self, place: Str) { @found_at = place }

pub fn Case.set_examiner(edit self, name: Str) { @examiner = name }

pub fn Case.start_over(edit self, practice: PracticeWreck?) {
  // Nothing that was seen on one wreck counts against the next.
  claim @evidence.answers.given.is_empty() and @evidence.scraps.is_empty()
  claim @evidence.tag is none and @draft.typed.is_empty() and @practice == practice

  self = Case { number: @number + 1, draft: Draft {}, examiner: @examiner, practice }
}

// Whether starting over would throw away a tag, or anything that was entered about a real wreck.
pub fn Case.has_work(self) -> Bool {
  spec entered =
    @evidence.answers.given.size + @evidence.scraps.size + @draft.typed.size + @found_at.size
  claim result == (@practice is none and (entered > 0 or @evidence.tag is not none))

  @practice is none
    and not (@evidence.is_empty() and @draft.typed.is_empty() and @found_at.is_empty())
}
