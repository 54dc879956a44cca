// The break that has been picked up. Nothing is saved until it's put down.
import ./alternatives { BreakRef }
import ./clock { Time }
import ./plan
import ./shift { Shift }

// `aim` is the start that's being tried.
data Grip { target: BreakRef, plan_version: Int, aim: Time? }

var grip: Grip? = none

// Any change to the plan lets go, since the break may no longer be there.
pub live held: BreakRef? = if @grip is some(it) and it.plan_version == plan.version {
  it.target
} else {
  none
}

pub live options = if @held is some(target) {
  alternatives.for_break(plan.current, target)
} else {
  []
}

pub live best = alternatives.best(@options, plan.current.rules.longest_stretch)
pub live aimed = @options.first_where(option => @grip?.aim == option.span.from)

// The plan as it would be if the break were put down where it's aimed.
pub live preview = if @held is some(target) and @aimed is some(option) {
  plan.current.with_shift(target.agent, option.shift)
} else {
  plan.current
}

fn saved_shift(target: BreakRef) -> Shift { plan.current.agents[target.agent].shift }

pub fn pick_up(target: BreakRef) {
  @grip = Grip {
    target,
    plan_version: plan.version,
    aim: saved_shift(target).breaks[target.item].start,
  }
}

// Aims at the nearest start that has room for the break.
pub fn aim_near(start: Int) {
  nearest = @options.min_by(option => (option.span.from - start).abs())?.span.from
  if edit @grip is some(it) { it.aim = nearest }
}

pub fn aim_at_origin() {
  if @held is some(target) { pick_up(target) }
}

pub fn aim_later() {
  from = @aimed?.span.from else return step_to(0)
  next = @options.first_where(option => option.span.from > from) else return
  step_to(next.span.from)
}

pub fn aim_earlier() {
  from = @aimed?.span.from else return step_to(0)
  next = @options.last_where(option => option.span.from < from) else return
  step_to(next.span.from)
}

// The arrows don't scroll while a break is held, so the board follows the aim.
fn step_to(start: Int) {
  aim_near(start)
  if @aimed is some(option) { Window.scroll_into_view(shade_id(option.span.from)) }
}

pub fn put_down() { finish(@aimed?.shift) }

pub fn put_down_at(start: Int) {
  aim_near(start)
  put_down()
}

// Unlike `put_back`, this leaves the focus where it is.
pub fn let_go() { @grip = none }

pub fn put_back() { finish(none) }

pub fn put_down_pinned(is_pinned: Bool) {
  target = @held else return
  finish(@aimed?.shift.with_pin(target.item, is_pinned))
}

pub fn unplace() {
  target = @held else return
  finish(saved_shift(target).with_start(target.item, none))
}

fn finish(outcome: Shift?) {
  target = @held else return
  if outcome is some(day) { plan.set(plan.current.with_shift(target.agent, day)) }
  @grip = none
  is_placed = saved_shift(target).breaks[target.item].start is not none
  Window.focus(piece_id(target, is_placed))
}

pub fn piece_id(target: BreakRef, is_placed: Bool) -> HtmlName {
  if is_placed {
    "piece-{target.agent}-{target.item}"
  } else {
    "unplaced-{target.agent}-{target.item}"
  }
}

pub fn shade_id(start: Time) -> HtmlName { "start-{start}" }
