// The keyboard's shortcuts.
import widgets/shortcuts { Command }
import ./hand
import ./plan

type Action = undo | redo | earlier | later | put_back

const at_any_time: List<Command<Action>> = [
  Command { id: :undo, label: "Undo", keys: "mod+z" },
  Command { id: :redo, label: "Redo", keys: "mod+shift+z" },
]

const while_holding: List<Command<Action>> = [
  Command { id: :earlier, label: "Try the break earlier", keys: "left" },
  Command { id: :later, label: "Try the break later", keys: "right" },
  Command { id: :put_back, label: "Put the break back", keys: "escape" },
]

var listener = shortcuts.Listener()
live commands = if hand.held is none { at_any_time } else { at_any_time + while_holding }

pub fn press(event: KeyEvent) {
  chosen = @listener.press(event, @commands) else return
  match chosen {
    :undo => plan.step_back()
    :redo => plan.step_forward()
    :earlier => hand.aim_earlier()
    :later => hand.aim_later()
    :put_back => hand.put_back()
  }
}
