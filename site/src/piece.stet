// A break on the board, which can be picked up with a click or a key, or dragged.
import icons { Icon }
import ./alternatives { BreakRef }
import ./clicks { is_from_pointer }
import ./clock { length_label }
import ./hand
import ./shift { Break }
import ./timeline { KindIcon }

// How many pixels a press has to move before it's a drag.
const drag_threshold = 4.0

// A grab is how far into the piece it was pressed. A drag ends with a click, which `dropped` is
// there to ignore.
type Gesture = idle | pressed(grab: F64) | dragging(grab: F64) | dropped

pub view Piece(
  target: BreakRef,
  owner: Str,
  item: Break,
  has_begun: Bool = false,
  is_excused: Bool = false,
  ...button,
) {
  var gesture = Gesture.idle
  live is_held = hand.held == target
  live when = item.span()?.label() else "{length_label(item.length)}, not placed"
  live remarks = (if item.is_pinned { ", pinned" } else { "" })
    + if is_excused { ", excused" } else { "" }

  fn follow(event: PointerEvent) {
    if @gesture is :pressed(grab) and (event.x - grab).abs() > drag_threshold {
      @gesture = :dragging(grab)
      hand.pick_up(target, event.client_y)
    }

    if @gesture is :dragging(grab) and @is_held and item.start is some(start) {
      slots = ((event.x - grab) / event.width * F64(item.length)).round().to_int() else return
      hand.aim_near(start + slots)
    }
  }

  // A piece that's dragged in the tray stays picked up, so that its place can be chosen.
  fn release() {
    was_dragging = @gesture is :dragging(_)
    @gesture = if was_dragging { :dropped } else { :idle }
    if was_dragging and @is_held and item.start is not none { hand.put_down() }
  }

  fn cancel() {
    if @gesture is :dragging(_) and @is_held { hand.put_back() }
    @gesture = :idle
  }

  fn click(event: PointerEvent) {
    if @gesture is :dropped and is_from_pointer(event) { return }
    if @is_held { return hand.put_down() }
    hand.pick_up(target, if is_from_pointer(event) { event.client_y } else { none })

    // This scrolls only for the keyboard, or in a window that's too short to raise the bar in.
    if not hand.is_bar_raised { Window.scroll_into_view("shades") }
  }

  <button
    class="plain piece kind-{item.kind.name}"
    class.is-excused={is_excused}
    id={hand.piece_id(target, item.start is not none)}
    aria-label="{owner}: {item.kind.label}, {@when}{@remarks}"
    aria-pressed={@is_held}
    disabled={has_begun}
    on.pointerdown={if event.button == 0 { @gesture = :pressed(event.x) }}
    on.pointermove={follow(event)}
    on.pointerup={release()}
    on.pointercancel={cancel()}
    on.click={click(event)}
    ...
  >
    <KindIcon kind={item.kind}/>
    if item.start is none {
      "{item.kind.label}, {length_label(item.length)}"
    } else if item.length >= 3 {
      <span>{item.kind.label}</span>
    }
    if item.is_pinned { <Icon class="pin" name={icons.pin}/> }
  </button>
}
