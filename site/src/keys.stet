// The keyboard's way to do everything.
import widgets/shortcuts { Command }
import ./aquarium
import ./hands { Tool }

type Action = aim(Int) | touch | pick(Tool) | twirl | slow | pause

const commands: List<Command<Action>> = [
  Command { id: :aim(5), label: "Aim clockwise", keys: "right" },
  Command { id: :aim(-5), label: "Aim counterclockwise", keys: "left" },
  Command { id: :touch, label: "Touch where you're aiming", keys: "t" },
  Command { id: :pick(:feather), label: "Use the feather", keys: "1" },
  Command { id: :pick(:fingertip), label: "Use a fingertip", keys: "2" },
  Command { id: :pick(:poke), label: "Use a poke", keys: "3" },
  Command { id: :twirl, label: "Twirl it, or calm it", keys: "c" },
  Command { id: :slow, label: "Slow down, or speed up", keys: "s" },
  Command { id: :pause, label: "Pause, or go on", keys: "p" },
]

var listener = shortcuts.Listener()

pub fn press(event: KeyEvent) {
  chosen = @listener.press(event, commands) else return

  // A held key goes on aiming or touching. Anything else would undo itself.
  if event.repeat and chosen is not (:aim(_) | :touch) { return }
  match chosen {
    :aim(steps) => aquarium.move_marker(steps)
    :touch => aquarium.touch_marker()
    :pick(tool) => aquarium.pick(tool)
    :twirl => aquarium.twirl_or_calm()
    :slow => aquarium.toggle_slow()
    :pause => aquarium.toggle_pause()
  }
}

pub view KeyList() {
  <details>
    <summary>"With a keyboard"</summary>
    <shortcuts.Sheet commands={commands}/>
  </details>
}
