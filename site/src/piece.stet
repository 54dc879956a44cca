// A break on the board, which can be picked up.
import icons { Icon }
import ./alternatives { BreakRef }
import ./clock { length_label }
import ./hand
import ./shift { Break }
import ./timeline { KindIcon }

pub view Piece(target: BreakRef, owner: Str, item: Break, ...button) {
  live is_held = hand.held == target
  live when = item.span()?.label() else "{length_label(item.length)}, not placed"

  <button
    class="plain piece kind-{item.kind.name}"
    id={hand.piece_id(target, item.start is not none)}
    aria-label="{owner}: {item.kind.label}, {@when}{if item.is_pinned { ", pinned" } else { "" }}"
    aria-pressed={@is_held}
    on.click={if @is_held { hand.put_down() } else { hand.pick_up(target) }}
    ...
  >
    <KindIcon kind={item.kind}/>
    if item.start is none {
      "{item.kind.label}, {length_label(item.length)}"
    } else if item.length >= 3 {
      <span>{item.kind.label}</span>
    }
    if item.is_pinned { <Icon class="pin" name={icons.pin}/> }
  </button>
}
