// The sections of a finding that give its reasons and its doubts.
import ../depot
import ../rules/evidence { Evidence }
import ../rules/features { Choice, Feature }
import ../rules/findings { Grounds }
import ../rules/fleet { Bike }
import ../rules/reasons { differing_positions, differing_welds }
import ../rules/scraps { number_size }
import ../words { describe_plates, listed }
import ./casework
import ./lineup { Candidates }

pub view Reasons(grounds: Grounds, evidence: Evidence) {
  live reasons = grounds.reasons
  live total = grounds.missing
  live unseen = evidence.answers.unseen()

  <section>
    <h3>"Firm evidence, against {@total.with_noun("missing bike", "missing bikes")}"</h3>
    if @reasons.is_empty() { <p>"There's none yet, so nothing is ruled out."</p> }
    <ol class="reasons">
      for i, reason in @reasons key i {
        <li>
          <span>"{reason.clue.describe()} "</span>
          <small>"rules out {reason.ruled_out}, leaving " <b>"{reason.left}"</b></small>
          <span class="bar">
            <span style.width="{100.0 * F64(reason.left) / F64(max(1, @total))}%"></span>
          </span>
        </li>
      }
    </ol>
    if not @unseen.is_empty() {
      <p class="unseen">"Couldn't tell: {titles(@unseen)}. That ruled nothing out."</p>
    }
  </section>
}

// `recorded` has the parts of the bike that's named, if one is.
pub view Hints(evidence: Evidence, recorded: [Choice] = []) {
  live hints = evidence.hints()

  if not @hints.is_empty() {
    <section>
      <h3>"Bolt-on parts, which ruled nothing out"</h3>
      <ul class="bolt-ons">
        for hint in @hints { <li>{describe_hint(hint, recorded)}</li> }
      </ul>
    </section>
  }
}

fn describe_hint(hint: Choice, parts: [Choice]) -> Text {
  recorded = parts.first_where(part => part.feature == hint.feature) else return hint.label
  if recorded == hint { return "{hint.label}: agrees with the records." }
  "{hint.label}: probably swapped, as the records say {recorded.label.lower_ascii()}."
}

pub view CloseCalls(title: Str, grounds: Grounds) {
  <section>
    <h3>{title}</h3>
    if grounds.leanings.is_empty() {
      <p>"Leaving out any one piece of evidence gives the same result."</p>
    }
    <ul class="close-calls">
      for i, call in grounds.leanings key i {
        <li>"“{call.clue.describe()}” is all that rules out {describe_plates(call.plates)}."</li>
      }
    </ul>
  </section>
}

pub view AlreadyRecovered(grounds: Grounds) {
  if not grounds.already_recovered.is_empty() {
    <section>
      <h3>"Already recovered"</h3>
      <ul class="already-recovered">
        <li>
          "The evidence would fit {describe_plates(grounds.already_recovered)}, already recovered."
        </li>
      </ul>
    </section>
  }
}

pub view Uncertainty(bikes: List<Bike>) {
  <section>
    <h3>"What remains uncertain"</h3>
    <ul class="doubts">
      for doubt in weld_doubts(bikes) { <li>{doubt}</li> }
      <li>"Their frame numbers differ at {describe_positions(differing_positions(bikes))}."</li>
    </ul>
  </section>
  <section class="shortlist">
    <h3>"The bikes that fit"</h3>
    <Candidates bikes={bikes}/>
  </section>
}

fn weld_doubts(bikes: [Bike]) -> List<Text> {
  welds = differing_welds(depot.fleet, bikes)
  if welds.is_empty() { return ["These bikes have the same welds."] }
  answers = casework.evidence.answers
  unseen = welds.filter(feature => answers.unseen().has(feature))
  unasked = welds.filter(feature => not answers.given.has(feature))
  set_aside = welds.filter(feature => not unseen.has(feature) and not unasked.has(feature))
  groups = [
    (unseen, "couldn't be made out"),
    (unasked, "hasn't been examined"),
    (set_aside, "was set aside"),
  ]

  var doubts = List<Text>()
  for (features, state) in groups {
    if not features.is_empty() {
      doubts.push("These bikes differ in what {state}: {titles(features)}.")
    }
  }

  doubts
}

fn describe_positions(positions: [Int]) -> Text {
  if positions.size == number_size { return "every character" }
  noun = if positions.size == 1 { "character" } else { "characters" }
  "{noun} {listed(positions.map(position => "{position}"))}"
}

fn titles(features: [Feature]) -> Text {
  listed(features.map(feature => feature.title.lower_ascii()))
}
