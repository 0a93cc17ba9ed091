// The finding, which is laid out to be printed.
import icons { Icon }
import locale
import time { Date }
import ../clock
import ../depot
import ../drawing/drawing { BikeDrawing }
import ../rules/cases { Case }
import ../rules/evidence { Evidence, Tag, Verdict }
import ../rules/findings { Grounds, KeptFinding, NamedBike }
import ../words { describe_rivals, headline, tag_name }
import ./casework
import ./closing
import ./grounds { AlreadyRecovered, CloseCalls, Hints, Reasons, Uncertainty }
import ./lineup { MarkedNumber }
import ./practice { PracticeResult }

pub view Finding() {
  var opened_on = clock.today_if_known()
  live found = depot.book.grounds(casework.evidence)

  // A practice wreck has no claim on a bike, so it has no rivals.
  live grounds = if casework.practice is none { @found } else { Grounds { ..@found, rivals: [] } }

  <article class="stack finding">
    if casework.practice is some(wreck) { <PracticeResult wreck={wreck}/> }
    <Letterhead tag={casework.evidence.tag} dated={@opened_on}/>
    match casework.verdict {
      :identified(bike) => <Identification
        named={NamedBike.of(depot.fleet, bike)}
        grounds={@grounds}
        evidence={casework.evidence}
      />
      :uncertain(bikes) => {
        <Headline stamp="Unsettled" verdict={casework.verdict}>
          "No bike can be named while more than one fits."
        </Headline>
        <Reasons grounds={@grounds} evidence={casework.evidence}/>
        <Hints evidence={casework.evidence}/>
        <Uncertainty bikes={bikes}/>
      }
      :no_match => {
        <Headline stamp="No match" verdict={casework.verdict}>
          "Something was misread, or the bike was never reported missing, or it isn't one of ours."
        </Headline>
        <Reasons grounds={@grounds} evidence={casework.evidence}/>
        <Hints evidence={casework.evidence}/>
        <CloseCalls title="What to check again" grounds={@grounds}/>
        <AlreadyRecovered grounds={@grounds}/>
      }
    }
    <Signature/>
    <div class="row screen-only">
      <PrintButton/>
      if casework.verdict is :identified(bike) and casework.practice is none {
        <button on.click={closing.mark_recovered(bike)}>
          <Icon name={icons.check}/>"Mark as recovered"
        </button>
      }
    </div>
  </article>
}

// Nothing here may read today's records, or the bench.
pub view ClosedFinding(case: Case, kept: KeptFinding) {
  <article class="stack finding">
    <Letterhead tag={case.evidence.tag} dated={kept.day}/>
    <Identification named={kept.named} grounds={kept.grounds} evidence={case.evidence}/>
    <div class="signature screen-only"><SignatureLines case={case}/></div>
    <PaperSignature case={case}/>
    <div class="row screen-only"><PrintButton/></div>
  </article>
}

view PrintButton() {
  <button class="primary" on.click={Window.print()}><Icon name={icons.printer}/>"Print"</button>
}

view Letterhead(tag: Tag?, dated: Date?) {
  <header>
    <span class="caption">"Eelbrook City Bikes · Recovery finding"</span>
    if tag is some(tied) {
      <span class="caption">"{tag_name(tied.number)}, tagged {locale.date(tied.day)}"</span>
    }
    if dated is some(day) { <span class="caption">{locale.date(day)}</span> }
  </header>
}

view Identification(named: NamedBike, grounds: Grounds, evidence: Evidence) {
  <Headline stamp="Identified" verdict={:identified(named.bike)}>
    "It's the only missing bike that fits. That assumes the wreck has been reported missing."
  </Headline>
  if not grounds.rivals.is_empty() {
    <p class="alert warning rivals">{describe_rivals(grounds.rivals)}</p>
  }
  <Particulars named={named} evidence={evidence}/>
  <Reasons grounds={grounds} evidence={evidence}/>
  <Hints evidence={evidence} recorded={named.parts}/>
  <CloseCalls title="What this finding leans on" grounds={grounds}/>
  <AlreadyRecovered grounds={grounds}/>
}

view Headline(stamp: Str, verdict: Verdict, children: view()) {
  <div class="headline">
    <hgroup><h2>{headline(verdict.plates())}</h2><p>children()</p></hgroup>
    <span class="rubber-stamp" class.settled={verdict is :identified(_)}>{stamp}</span>
  </div>
}

view Particulars(named: NamedBike, evidence: Evidence) {
  <div class="particulars painted">
    bike = named.bike
    <BikeDrawing parts={named.parts} label="Bike {bike.plate}, as its records have it"/>
    <dl>
      <dt>"Plate"</dt><dd><span class="number-plate">"{bike.plate}"</span></dd>
      <dt>"Stamped"</dt><dd><MarkedNumber number={bike.number()} scraps={evidence.scraps}/></dd>
      <dt>"Batch"</dt><dd>"{named.batch_name}, {named.year}"</dd>
      <dt>"Last seen"</dt><dd>"{bike.last_dock}, {locale.date(bike.lost_on)}"</dd>
    </dl>
  </div>
}

view Signature() {
  <div class="signature screen-only">
    <label>
      "Found at" <input value={casework.found_at} on.input={casework.set_found_at(value)}/>
    </label>
    <label>
      "Examined by" <input value={casework.examiner} on.input={casework.set_examiner(value)}/>
    </label>
  </div>

  // On paper, a field would cut off a long entry.
  <PaperSignature case={casework.whole_case}/>
}

view PaperSignature(case: Case) {
  <div class="signature paper-only">
    <SignatureLines case={case}/>
    <p><small>"Signed"</small></p>
  </div>
}

view SignatureLines(case: Case) {
  <p><small>"Found at "</small>{case.found_at}</p>
  <p><small>"Examined by "</small>{case.examiner}</p>
}
