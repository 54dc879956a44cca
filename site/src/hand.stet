// The break that has been picked up. Nothing is saved until it's put down.
import ./alternatives { BreakRef }
import ./clock { Time }
import ./plan
import ./shift { Shift }

data Grip {
  target: BreakRef,
  // The start that's being tried.
  aim: Time?,
  // The agents with a lane for shades under their row. Taking one break straight after another
  // leaves any such lane above it open, since closing that would move the new one.
  open_lanes: List<Size>,
  // The bar is at the top of the window, and not at its foot.
  is_bar_raised: Bool,
}

var grip: Grip? = none
live since_pick_up = plan.watch()

// Any change to the plan lets go, since the break may no longer be there.
pub live held: BreakRef? = if @since_pick_up.has_changed { none } else { @grip?.target }

pub live open_lanes: List<Size> = if @held is not none and @grip is some(it) {
  it.open_lanes
} else {
  []
}

pub live is_bar_raised = @grip?.is_bar_raised else false

pub live options = if @held is some(target) {
  alternatives.for_break(plan.current, target)
} else {
  []
}

pub live best = if @held is some(target) {
  alternatives.star(plan.current, target, @options)
} else {
  none
}

pub live aimed = @options.first_where(option => @grip?.aim == option.span.from)

// The plan as it would be if the break were put down where it's aimed.
pub live preview = if @held is some(target) and @aimed is some(option) {
  plan.current.with_shift(target.agent, option.shift)
} else {
  plan.current
}

fn saved_shift(target: BreakRef) -> Shift { plan.current.agents[target.agent].shift }

// `pointer_y` is from the top of the window, and is none for the keyboard.
pub fn pick_up(target: BreakRef, pointer_y: F64?) {
  // A browser still tells a disabled button of a drag.
  if target.has_begun(plan.current) { return }
  lanes_above = @open_lanes.filter(agent => place_on_board(agent) < place_on_board(target.agent))
  @grip = Grip {
    target,
    aim: saved_shift(target).breaks[target.item].start,
    open_lanes: lanes_above + [target.agent],
    is_bar_raised: pointer_y is some(y) and has_room_only_above(y),
  }

  @since_pick_up.restart()
}

fn place_on_board(agent: Size) -> (Size, Size) {
  (plan.current.line_index(plan.current.agents[agent].home), agent)
}

// These are in pixels. The bar's room is the shades' scroll margin in hand.css, and the shades end
// up to three lanes below the pointer.
fn has_room_only_above(pointer_y: F64) -> Bool {
  (width, height) = Window.size()
  (bar, lane) = (if width > 992 { 152.0 } else { 288.0 }, 32.0)
  pointer_y - lane > bar and pointer_y + 3.0 * lane > F64(height) - bar
}

// Aims at the nearest start that has room for the break.
pub fn aim_near(start: Int) {
  nearest = @options.min_by(option => (option.span.from - start).abs())?.span.from
  if edit @grip is some(it) { it.aim = nearest }
}

pub fn aim_at_origin() {
  target = @held else return
  origin = saved_shift(target).breaks[target.item].start
  if edit @grip is some(it) { it.aim = origin }
}

pub fn aim_later() {
  from = @aimed?.span.from else return step_to(0)
  next = @options.first_where(option => option.span.from > from) else return
  step_to(next.span.from)
}

pub fn aim_earlier() {
  from = @aimed?.span.from else return step_to(0)
  next = @options.last_where(option => option.span.from < from) else return
  step_to(next.span.from)
}

// The arrows don't scroll while a break is held, so the board follows the aim.
fn step_to(start: Int) {
  aim_near(start)
  if @aimed is some(option) { Window.scroll_into_view(shade_id(option.span.from)) }
}

pub fn put_down() { finish(@aimed?.shift) }

pub fn put_down_at(start: Int) {
  aim_near(start)
  put_down()
}

// Unlike `put_back`, this leaves the focus where it is.
pub fn let_go() { @grip = none }

pub fn put_back() { finish(none) }

pub fn put_down_pinned(is_pinned: Bool) {
  target = @held else return
  finish(@aimed?.shift.with_pin(target.item, is_pinned))
}

pub fn unplace() {
  target = @held else return
  finish(target.day_with(plan.current, none))
}

fn finish(outcome: Shift?) {
  target = @held else return
  if outcome is some(day) { plan.set(plan.current.with_shift(target.agent, day)) }
  @grip = none
  is_placed = saved_shift(target).breaks[target.item].start is not none
  Window.focus(piece_id(target, is_placed))
}

pub fn piece_id(target: BreakRef, is_placed: Bool) -> HtmlName {
  if is_placed {
    "piece-{target.agent}-{target.item}"
  } else {
    "unplaced-{target.agent}-{target.item}"
  }
}

pub fn shade_id(start: Time) -> HtmlName { "start-{start}" }
