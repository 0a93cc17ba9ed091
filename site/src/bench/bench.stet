// The screen on which a wreck is identified.
import ./casework
import ./lineup { Lineup }
import ./sketch { Sketch }
import ./notes { Notes }
import ./question { Question }

pub view Bench() {
  <div class="bench">
    <div class="stack work" id="work" tabindex="-1">
      <div class="sheet"><Questions/></div>
      <Notes/>
    </div>
    <aside class="stack" aria-label="What still fits">
      <Sketch/>
      <Lineup/>
    </aside>
  </div>
}

view Questions() {
  <div aria-live="polite">
    if casework.question is some(feature) {
      <Question feature={feature} key={feature}/>
    } else {
      <h2>"No more questions would help"</h2>
    }
  </div>
}
