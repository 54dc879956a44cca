// One agent's working hours, and the breaks and time off within them.
import json { Json }
import ./clock { Length, Span, Time }

part shift/breaks, shift/time_off, shift/moves, shift/clashes, shift/stretches

// Suggestions try every order of a shift's breaks, which is only quick if there are few of them.
pub const most_breaks = 8

pub type Shift {
  pub readonly hours: Span,
  pub readonly breaks: List<Break>,
  pub readonly time_off: Span? = none,
}
  claim has_time_for(@hours, @time_off)
  claim @breaks.size <= most_breaks
  // No break loses time by running past the shift, or into another break.
  claim every i in 0..@breaks.size { @breaks[i].is_within(@hours) }
  // allow(slow-guard): A shift has only a few breaks.
  claim every i in 0..@breaks.size {
    every j in 0..i { @breaks[i].is_apart_from(@breaks[j]) }
  }

pub Shift is Json

// From the agent's side: every quarter hour of a break is in their shift, and is that break's
// alone.
pub proof fn every_break_is_whole(shift: Shift, index: Size, slot: Int) {
  require index < shift.breaks.size and shift.breaks[index].covers(slot)
  claim shift.hours.has(slot) and not shift.is_on_phones(slot)
  claim every other in 0..shift.breaks.size {
    other == index or not shift.breaks[other].covers(slot)
  }
}

// Returns none if the breaks or the time off don't fit where they are.
pub fn Shift.of(hours: Span, breaks: [Break], time_off: Span? = none) -> Shift? {
  claim if result is some(shift) {
    shift.hours == hours and shift.breaks == breaks and shift.time_off == time_off
  }

  claim every shift: Shift {
    if shift.hours == hours and shift.breaks == breaks and shift.time_off == time_off {
      result is not none
    }
  }

  if breaks.size > most_breaks or not has_time_for(hours, time_off) { return none }
  for i, item in breaks {
    if not item.is_within(hours) { return none }
    if not breaks[..i].all(earlier => item.is_apart_from(earlier)) { return none }
  }

  Shift { hours, breaks, time_off }
}

pub fn Shift.with_only(self, is_kept: fn(Break) -> Bool) -> Shift {
  Shift { ..self, breaks: @breaks.filter(is_kept) }
}

pub fn Shift.is_on_phones(self, slot: Int) -> Bool {
  @hours.has(slot) and not @is_off(slot) and not @breaks.any(item => item.covers(slot))
}

// Someone who is off for their whole shift has nothing to place.
pub fn Shift.needs_place(self, item: Break) -> Bool { item.start is none and not @is_all_off() }

pub spec fn Shift.has_nothing_to_place(self) -> Bool {
  @time_off == @hours or every item in @breaks { item.start is not none }
}

pub fn Shift.unplaced_count(self) -> Size { @breaks.count(item => @needs_place(item)) }

pub fn Shift.is_complete(self, longest_stretch: Length) -> Bool {
  claim result == (@rests_often_enough(longest_stretch) and @has_nothing_to_place())

  @unplaced_count() == 0 and @long_stretches(longest_stretch).is_empty()
}
