// The keyboard's shortcuts.
import widgets/shortcuts { Command }
import ./hand

type Action = earlier | later | put_back

const while_holding: List<Command<Action>> = [
  Command { id: :earlier, label: "Try the break earlier", keys: "left" },
  Command { id: :later, label: "Try the break later", keys: "right" },
  Command { id: :put_back, label: "Put the break back", keys: "escape" },
]

var listener = shortcuts.Listener()

pub fn press(event: KeyEvent) {
  if hand.held is none { return }
  chosen = @listener.press(event, while_holding) else return
  match chosen {
    :earlier => hand.aim_earlier()
    :later => hand.aim_later()
    :put_back => hand.put_back()
  }
}
