// The answers so far, any of which can be changed, and the questions that haven't been asked.
import icons { Icon }
import ../rules/answers { Answer }
import ../rules/features { Feature, premise }
import ./casework

pub view Notes() {
  live answers = casework.evidence.answers
  live unasked = Feature.all.filter(feature => @answers.is_open(feature))

  if not @answers.given.is_empty() {
    <section>
      <h3 class="caption">"Your answers"</h3>
      <ul class="notes">
        for answer in @answers.given.values() key answer.feature() {
          <li><Note answer={answer} applies={@answers.applies(answer.feature())}/></li>
        }
      </ul>
    </section>
  }
  if not @unasked.is_empty() {
    <section>
      <h3 class="caption">"Or pick a feature that you can see"</h3>
      <div class="row unasked">
        for feature in @unasked {
          <button class="small outlined" on.click={casework.ask(feature)}>
            <span class="dot" class.bolt={not feature.is_welded}></span>{feature.title}
          </button>
        }
      </div>
    </section>
  }
}

view Note(answer: Answer, applies: Bool) {
  live feature = answer.feature()

  <button
    class="plain note"
    class.set-aside={not applies}
    aria-label="Change {@feature.title}: {answer.label()}"
    on.click={casework.ask(@feature)}
  >
    <span
      class="dot"
      class.bolt={not @feature.is_welded}
      class.hollow={answer is :cant_tell(_) or not applies}
    ></span>
    <span class="words">
      <small>"{@feature.title}: "</small>
      <strong>{answer.label()}</strong>
      if not applies and premise(@feature) is some(needed) {
        <small>" Set aside: needs “{needed.label}”"</small>
      }
    </span>
    <Icon name={icons.pencil}/>
  </button>
}
