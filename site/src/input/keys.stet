// The keyboard's way to do everything.
import widgets/shortcuts { Command }
import ../aquarium { Choice }

type Action = aim(Int) | touch | pick(Choice) | twirl | slow | pause

const commands: List<Command<Action>> = [
  Command { id: :aim(5), label: "Aim clockwise", keys: "right" },
  Command { id: :aim(-5), label: "Aim counterclockwise", keys: "left" },
  Command { id: :touch, label: "Touch or drop food where you're aiming", keys: "t" },
  Command { id: :pick(:touch(:feather)), label: "Use the feather", keys: "1" },
  Command { id: :pick(:touch(:fingertip)), label: "Use a fingertip", keys: "2" },
  Command { id: :pick(:touch(:poke)), label: "Use a poke", keys: "3" },
  Command { id: :pick(:food), label: "Use food", keys: "4" },
  Command { id: :twirl, label: "Twirl it, or calm it", keys: "c" },
  Command { id: :slow, label: "Slow down, or speed up", keys: "s" },
  Command { id: :pause, label: "Pause, or go on", keys: "p" },
]

var listener = shortcuts.Listener()

pub fn press(event: KeyEvent) {
  chosen = @listener.press(event, commands) else return

  // A held key goes on aiming or touching. Anything else would undo itself, or drop more food.
  can_repeat = chosen is :aim(_) or (chosen == :touch and aquarium.choice != :food)
  if event.repeat and not can_repeat { return }
  match chosen {
    :aim(steps) => aquarium.move_marker(steps)
    :touch => aquarium.touch_marker()
    :pick(choice) => aquarium.pick(choice)
    :twirl => aquarium.twirl_or_calm()
    :slow => aquarium.toggle_slow()
    :pause => aquarium.toggle_pause()
  }
}

pub view KeyList() {
  <details>
    <summary>"With a keyboard"</summary>
    <shortcuts.Sheet commands={commands}/>
  </details>
}
