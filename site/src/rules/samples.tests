import ./answers { Answer, Answers }
import ./evidence { Evidence }
import ./features { Choice }
import ./scraps

// The evidence of a clerk who has seen these choices, and these scraps somewhere in the number.
pub fn noted(seen: [Choice], typed: [Str] = []) -> Evidence {
  Evidence {
    answers: Answers.of(seen.map(choice => Answer.seen(choice))),
    scraps: typed.map(text => scraps.parse(text, :anywhere)),
  }
}
