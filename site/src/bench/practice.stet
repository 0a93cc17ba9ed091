// The practice wreck on the bench, and how the clerk has done with it.
import extra/zoomable { Zoomable }
import ../drawing/wreck_drawing { WreckDrawing }
import ../rules/practice_wrecks { PracticeWreck }
import ../words { listed }
import ./casework

pub view PracticeFigure(wreck: PracticeWreck) {
  <figure class="sheet wreck">
    <figcaption class="caption">"Fresh from the canal"</figcaption>
    <Zoomable label="The practice wreck" key={casework.case_number}>
      <WreckDrawing wreck={wreck} ringed={casework.in_view}/>
    </Zoomable>
    <p>
      <small class="muted">"Stamped "</small>
      <span class="stamp">
        for i, mark in wreck.stamp.marks key i {
          <span class.rusted={mark is :unreadable}>{mark.text()}</span>
        }
      </span>
    </p>
  </figure>
}

pub view PracticeResult(wreck: PracticeWreck) {
  live misread = wreck.misread(casework.evidence).map(clue => "“{clue.describe()}”")

  if casework.verdict is :identified(bike) and bike.number() == wreck.bike.number() {
    <p class="alert success">"Practice: you're right. The wreck was bike {bike.plate}."</p>
  } else if not @misread.is_empty() {
    <p class="alert warning">
      "Practice: look at the wreck again. It doesn't show {listed(@misread)}."
    </p>
  } else if casework.candidates.any(bike => bike.number() == wreck.bike.number()) {
    <p class="alert">"Practice: nothing is wrong so far, but the wreck has more to tell."</p>
  } else {
    <p class="alert">
      "Practice: this wreck was bike {wreck.bike.plate}, whose records have changed since."
    </p>
  }
}
