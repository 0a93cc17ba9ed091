// The finding, which is laid out to be printed.
import icons { Icon }
import locale
import ../depot
import ../drawing/drawing { BikeDrawing }
import ../rules/fleet { Bike }
import ./casework
import ./closing
import ./grounds { CloseCalls, Hints, Reasons, Uncertainty }
import ./lineup { MarkedNumber }
import ./practice { PracticeResult }

pub view Finding() {
  var today = locale.local_date(Clock.now())

  <article class="stack finding">
    if casework.practice is some(wreck) { <PracticeResult wreck={wreck}/> }
    <header>
      <span class="caption">"Eelbrook City Bikes · Recovery finding"</span>
      if @today is some(day) { <span class="caption">{locale.date(day)}</span> }
    </header>
    match casework.verdict {
      :identified(bike) => {
        <Headline stamp="Identified" title="This is bike {bike.plate}">
          "It's the only missing bike that fits. That assumes the wreck has been reported missing."
        </Headline>
        <Particulars bike={bike}/>
        <Reasons/>
        <Hints named={bike}/>
        <CloseCalls title="What this finding leans on"/>
      }
      :uncertain(bikes) => {
        <Headline stamp="Unsettled" title="It could be any of {bikes.size} bikes">
          "No bike can be named while more than one fits."
        </Headline>
        <Reasons/>
        <Hints named={none}/>
        <Uncertainty bikes={bikes}/>
      }
      :no_match => {
        <Headline stamp="No match" title="No missing bike fits">
          "Something was misread, or the bike was never reported missing, or it isn't one of ours."
        </Headline>
        <Reasons/>
        <Hints named={none}/>
        <CloseCalls title="What to check again"/>
      }
    }
    <Signature/>
    <div class="row screen-only">
      <button class="primary" on.click={Window.print()}><Icon name={icons.printer}/>"Print"</button>
      if casework.verdict is :identified(bike) and casework.practice is none {
        <button on.click={closing.mark_recovered(bike)}>
          <Icon name={icons.check}/>"Mark as recovered"
        </button>
      }
    </div>
  </article>
}

view Headline(stamp: Str, title: Str, children: view()) {
  <div class="headline">
    <hgroup><h2>{title}</h2><p>children()</p></hgroup>
    <span class="rubber-stamp" class.settled={casework.verdict is :identified(_)}>{stamp}</span>
  </div>
}

view Particulars(bike: Bike) {
  live batch = depot.fleet.batch_of(bike)

  <div class="particulars painted">
    <BikeDrawing
      parts={depot.fleet.parts_of(bike)}
      label="Bike {bike.plate}, as its records have it"
    />
    <dl>
      <dt>"Plate"</dt><dd><span class="number-plate">"{bike.plate}"</span></dd>
      <dt>"Stamped"</dt><dd><MarkedNumber number={bike.number()}/></dd>
      <dt>"Batch"</dt><dd>"{@batch.name}, {@batch.year}"</dd>
      <dt>"Last seen"</dt><dd>"{bike.last_dock}, {locale.date(bike.lost_on)}"</dd>
    </dl>
  </div>
}

view Signature() {
  <div class="signature screen-only">
    <label>
      "Found at" <input value={casework.found_at} on.input={casework.set_found_at(value)}/>
    </label>
    <label>
      "Examined by" <input value={casework.examiner} on.input={casework.set_examiner(value)}/>
    </label>
  </div>

  // On paper, a field would cut off a long entry.
  <div class="signature paper-only">
    <p><small>"Found at "</small>{casework.found_at}</p>
    <p><small>"Examined by "</small>{casework.examiner}</p>
    <p><small>"Signed"</small></p>
  </div>
}
