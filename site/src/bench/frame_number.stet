// The step in which the clerk enters what can be read of the frame number.
import icons { Icon }
import ../depot
import ../rules/cases { Draft }
import ../rules/scraps { Alignment, Scrap }
import ./casework

pub view FrameNumber() {
  <div class="stack">
    <hgroup>
      <p class="kind weld">"Stamped in: firm evidence"</p>
      <h2>"Can you read any of the frame number?"</h2>
      <p class="muted">
        "It's under the frame, between the pedals: two letters and five digits, like "
        <span class="stamped">"HB40718"</span>
        ". Add each scrap that you can make out."
      </p>
    </hgroup>
    <form on.submit={_ = casework.submit_draft()}>
      <div class="entry">
        <label>
          "Characters you can read"
          <input
            class="stamped"
            value={casework.draft.typed}
            on.input={casework.set_draft(Draft { ..casework.draft, typed: value })}
            aria-invalid={casework.mistake is not none}
            autocomplete="off"
            autocapitalize="characters"
            spellcheck="false"
          />
        </label>
        <button>"Add scrap"</button>
      </div>
      if casework.mistake is some(mistake) { <p class="danger" role="alert">{mistake.message}</p> }
      <div class="row" role="radiogroup" aria-label="Where in the number">
        for option in Alignment.all {
          <label>
            <input
              type="radio"
              name="place"
              checked={casework.draft.alignment == option}
              on.change={casework.set_draft(Draft { ..casework.draft, alignment: option })}
            />
            {option.label}
          </label>
        }
      </div>
      <Notation/>
    </form>
    if not casework.evidence.scraps.is_empty() {
      <ul class="scraps">
        for scrap in casework.evidence.scraps key scrap.describe() { <ScrapRow scrap={scrap}/> }
      </ul>
    }
    <button class="primary" on.click={casework.go_to(:finding)}>
      "See the finding"<Icon name={icons.arrow_right}/>
    </button>
  </div>
}

view Notation() {
  <p class="notation muted">
    <span><kbd>"4?7"</kbd>" has one unreadable character in the middle."</span>
    <span><kbd>"3/8"</kbd>" is one character that may be a 3 or an 8."</span>
  </p>
}

view ScrapRow(scrap: Scrap) {
  live matches = depot.fleet.missing().count(bike => scrap.find_in(bike.number()) is not none)

  <li>
    <span class="caption">{scrap.alignment.phrase}</span>
    <span class="stamp">
      for i, mark in scrap.marks key i { <span>{mark.text()}</span> }
    </span>
    <small class="muted">
      "By itself, fits {@matches.with_noun("missing bike", "missing bikes")}"
    </small>
    <button
      class="ghost icon"
      aria-label="Remove {scrap.describe()}"
      on.click={casework.remove_scrap(scrap)}
    >
      <Icon name={icons.x}/>
    </button>
  </li>
}
