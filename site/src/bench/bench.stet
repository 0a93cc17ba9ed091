// The screen on which a wreck is identified.
import icons { Icon }
import locale
import widgets/tabs
import ../words { tag_name }
import ./casework { Step }
import ./closing
import ./finding { Finding }
import ./frame_number { FrameNumber }
import ./lineup { Lineup }
import ./notes { Notes }
import ./practice { PracticeFigure }
import ./question { Question }
import ./sketch { Sketch }

pub view Bench() {
  if casework.is_unreadable {
    <p class="alert danger">
      "The saved answers couldn't be read, so "
      if casework.evidence.tag is some(tag) {
        "{tag_name(tag.number)} is as it was last shelved."
      } else {
        "the bench is clear."
      }
    </p>
  }
  <Toolbar/>
  <div class="bench">
    <div class="stack work" id="work" tabindex="-1">
      <div class="sheet stack">
        <div class="steps screen-only">
          <tabs.Tabs
            id="steps"
            aria-label="Steps"
            items={Step.all}
            selected={casework.step}
            on.select={casework.show(value)}
          >
            view label(step) { {step.title} }
          </tabs.Tabs>
        </div>
        <tabs.Panel id="steps">
          match casework.step {
            :questions => <Questions/>
            :number => <FrameNumber/>
            :finding => <Finding/>
          }
        </tabs.Panel>
      </div>
      if casework.step == :questions { <Notes/> }
    </div>
    <aside class="stack screen-only" aria-label="What still fits">
      if casework.practice is some(wreck) { <PracticeFigure wreck={wreck}/> } else { <Sketch/> }
      <Lineup/>
    </aside>
  </div>
}

view Toolbar() {
  <div class="row toolbar screen-only">
    <p>
      if casework.evidence.tag is some(tag) {
        "{tag_name(tag.number)} is on the bench. It was tagged on {locale.date(tag.day)}."
      } else if casework.practice is none {
        "Paint and plates come off, but welds don't. Say what you see, and the key finds the bike."
      } else {
        "This wreck is one of the missing bikes. Which? Practice never changes the register."
      }
    </p>
    <button class="outlined" on.click={closing.start_practice()}>
      <Icon name={icons.anchor}/>"Dredge up a practice wreck"
    </button>
    <button class="outlined" disabled={not casework.has_work()} on.click={closing.shelve()}>
      <Icon name={icons.archive}/>"Shelve this wreck"
    </button>
    <button class="outlined" on.click={closing.start_new_wreck()}>
      <Icon name={icons.rotate_ccw}/>
      if casework.practice is none { "New wreck" } else { "End practice" }
    </button>
  </div>
}

view Questions() {
  <div aria-live="polite">
    if casework.question is some(feature) {
      <Question feature={feature} key={feature}/>
    } else {
      <QuestionsOver/>
    }
  </div>
}

view QuestionsOver() {
  live count = casework.candidates.size

  <div class="stack">
    match @count {
      0 => {
        <h2>"No missing bike fits"</h2>
        <p>"Something may have been misread. The finding says what to check again."</p>
      }
      1 => {
        <h2>"One missing bike fits"</h2>
        <p>"Another feature, or more of the frame number, would be a check on it."</p>
      }
      else => {
        <h2>"{@count} missing bikes still fit"</h2>
        <p>"No question that's left can tell them apart, but the frame number can."</p>
      }
    }
    <button class="primary" on.click={casework.go_to(if @count > 1 { :number } else { :finding })}>
      if @count > 1 { "Read the frame number" } else { "Go to the finding" }
      <Icon name={icons.arrow_right}/>
    </button>
  </div>
}
