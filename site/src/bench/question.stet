// The question that's being asked, with a drawing of each choice.
import icons { Icon }
import widgets/shortcuts { KeyCaps }
import ../depot
import ../drawing/drawing { ChoiceDrawing }
import ../rules/answers { Answer }
import ../rules/features { Choice, Feature, where_to_look }
import ./casework

pub view Question(feature: Feature) {
  live given = casework.evidence.answers.given.get(feature)

  <div class="stack question">
    <hgroup>
      if feature.is_welded {
        <p class="kind weld">"Welded on: firm evidence"</p>
      } else {
        <p class="kind bolt">"Bolted on: only a hint"</p>
      }
      <h2>{feature.question}</h2>
      <p class="muted">{where_to_look(feature)}</p>
    </hgroup>
    <div class="choices">
      for i, choice in feature.choices() key choice {
        <button
          class="plain choice"
          aria-label={choice.label}
          aria-pressed={@given == Answer.seen(choice)}
          on.click={casework.give(:seen(choice))}
        >
          <ChoiceDrawing choice={choice} known={casework.seen}/>
          <span class="words">
            <strong>{choice.label}</strong><small>{effect_of(choice)}</small>
          </span>
          <span class="key"><KeyCaps keys="{i + 1}"/></span>
        </button>
      }
    </div>
    <button
      class="plain cant-tell"
      aria-label="Can't tell"
      aria-pressed={@given is some(:cant_tell(_))}
      on.click={casework.give(:cant_tell(feature))}
    >
      <Icon name={icons.eye_off}/>
      <strong>"Can't tell"</strong>
      <small>"Hidden, mangled or gone. This rules nothing out."</small>
      <span class="key"><KeyCaps keys="?"/></span>
    </button>
  </div>
}

fn effect_of(choice: Choice) -> Text {
  if not choice.feature.is_welded { return "Only changes the order" }
  left = casework.evidence.after(:seen(choice)).batches(depot.fleet).size
  if left == 0 { "No batch would fit" } else { "Leaves {left.with_noun("batch", "batches")}" }
}
