// Answering from the keyboard, for a clerk who has one hand on the wreck.
import widgets/shortcuts { Command }
import ../rules/answers { Answer }
import ../rules/features { Feature }
import ./casework

var listener = shortcuts.Listener()

pub fn press(event: KeyEvent) {
  // A key that's held down would answer questions that nobody has read.
  if event.repeat { return }
  feature = casework.in_view else return
  if @listener.press(event, commands_for(feature)) is some(answer) { casework.give(answer) }
}

fn commands_for(feature: Feature) -> List<Command<Answer>> {
  var commands: List<Command<Answer>> = [
    Command { id: :cant_tell(feature), label: "Can't tell", keys: "?" },
  ]
  for i, choice in feature.choices() {
    commands.push(Command { id: :seen(choice), label: choice.label, keys: "{i + 1}" })
  }

  commands
}
