// One agent's working hours, and the breaks and time off within them.
import json { Json }
import ./clock { Length, Span, Time }

// Suggestions try every order of a shift's breaks, which is only quick if there are few of them.
pub const most_breaks = 8

// Training takes an agent off the phones, but it's still work.
pub table Kind | label: Str | is_rest: Bool {
  coffee       | "Break"    | true
  lunch        | "Lunch"    | true
  training     | "Training" | false
}

// A break with no start is waiting to be placed. Suggestions leave a pinned one where it is.
pub data Break { kind: Kind, length: Length, start: Time? = none, is_pinned: Bool = false }

pub fn Break.covers(self, slot: Int) -> Bool {
  @start is some(start) and start <= slot < start + @length
}

pub fn Break.span(self) -> Span? {
  start = try @start
  Span.between(start, start + @length)
}

pub fn Break.pinned_start(self) -> Time? {
  if @is_pinned { @start } else { none }
}

fn Break.is_within(self, hours: Span) -> Bool {
  start = @start else return true
  hours.from <= start and start + @length <= hours.to
}

fn Break.is_apart_from(self, other: Break) -> Bool {
  (some(start), some(other_start)) = (@start, other.start) else return true
  start + @length <= other_start or other_start + other.length <= start
}

fn Break.is_clear_of(self, time_off: Span?) -> Bool {
  (some(start), some(off)) = (@start, time_off) else return true
  start + @length <= off.from or off.to <= start
}

fn Break.is_inside(self, time_off: Span?) -> Bool {
  @start is not none and time_off is some(off) and @is_within(off)
}

// A break that's excused by time off hasn't begun, however late it is.
fn Break.has_begun(self, time_off: Span?, now: Time) -> Bool {
  @start is some(start) and start < now and not @is_inside(time_off)
}

// A break may be partly inside time off only if it was already under way, and so was cut short.
fn Break.suits(self, time_off: Span?, now: Time) -> Bool {
  claim if (@start, time_off) is (some(start), some(off)) {
    slots_inside = min(start + @length, off.to) - max(start, off.from)
    result == (slots_inside <= 0 or slots_inside == @length or start < min(now, off.from))
  } else {
    result
  }

  (some(start), some(off)) = (@start, time_off) else return true
  @is_clear_of(off) or @is_inside(off) or (start < now and start < off.from)
}

fn has_time_for(hours: Span, time_off: Span?) -> Bool { hours.contains(time_off else return true) }

pub type Shift {
  pub readonly hours: Span,
  pub readonly breaks: List<Break>,
  pub readonly time_off: Span? = none,
}
  claim has_time_for(@hours, @time_off)
  claim @breaks.size <= most_breaks
  // No break loses time by running past the shift, or into another break.
  claim every i in 0..@breaks.size { @breaks[i].is_within(@hours) }
  // allow(slow-guard): A shift has only a few breaks.
  claim every i in 0..@breaks.size {
    every j in 0..i { @breaks[i].is_apart_from(@breaks[j]) }
  }

pub Shift is Json

// From the agent's side: every quarter hour of a break is in their shift, and is that break's
// alone.
pub proof fn every_break_is_whole(shift: Shift, index: Size, slot: Int) {
  require index < shift.breaks.size and shift.breaks[index].covers(slot)
  claim shift.hours.has(slot) and not shift.is_on_phones(slot)
  claim every other in 0..shift.breaks.size {
    other == index or not shift.breaks[other].covers(slot)
  }
}

// Returns none if the breaks or the time off don't fit where they are.
pub fn Shift.of(hours: Span, breaks: [Break], time_off: Span? = none) -> Shift? {
  claim if result is some(shift) {
    shift.hours == hours and shift.breaks == breaks and shift.time_off == time_off
  }

  claim every shift: Shift {
    if shift.hours == hours and shift.breaks == breaks and shift.time_off == time_off {
      result is not none
    }
  }

  if breaks.size > most_breaks or not has_time_for(hours, time_off) { return none }
  for i, item in breaks {
    if not item.is_within(hours) { return none }
    if not breaks[..i].all(earlier => item.is_apart_from(earlier)) { return none }
  }

  Shift { hours, breaks, time_off }
}

// Keeps each break where it is if it fits there, and otherwise leaves it to be placed again.
pub fn Shift.keeping_what_fits(
  hours: Span,
  breaks: [Break],
  time_off: Span? = none,
  now: Time = 0,
) -> Shift {
  require breaks.size <= most_breaks and has_time_for(hours, time_off)
  claim result.hours == hours and result.time_off == time_off and result.breaks.size == breaks.size
  claim result.suits_time_off(now)
  claim every i, item in breaks { result.breaks[i].is_kept_or_unplaced(item) }
  claim every i, item in breaks {
    result.breaks[i].start == item.start
      or not item.suits(time_off, now)
      or item.is_crowded_out(hours, result.breaks, time_off, now)
  }

  // From the agent's side: a break that they've begun never loses its place to one that they
  // haven't.
  claim every i, item in breaks {
    if result.has_begun(item, now) and item.is_within(hours) and item.suits(time_off, now) {
      result.breaks[i] == item or any other in result.breaks {
        result.has_begun(other, now) and not item.is_apart_from(other)
      }
    }
  }

  // A pinned one gives way only to another pin, or to one that has begun when it hasn't.
  claim every i, item in breaks {
    if item.is_pinned and item.is_within(hours) and item.suits(time_off, now) {
      result.breaks[i].start == item.start or any other in result.breaks {
        not item.is_apart_from(other)
          and (other.is_pinned
            or (result.has_begun(other, now) and not result.has_begun(item, now)))
      }
    }
  }

  claim never panics

  // A break that the time off displaces mustn't crowd out another.
  wanted = breaks.map(item => if item.suits(time_off, now) { item } else { item.moved_to(none) })
  Shift { ..uncrowded(hours, wanted, time_off, now), time_off }
}

pub fn Shift.with_time_off(self, time_off: Span?, now: Time) -> Shift {
  Shift.keeping_what_fits(@hours, @breaks, time_off: time_off, now: now)
}

pub fn Shift.without_time_off(self) -> Shift { Shift { ..self, time_off: none } }

// Of two breaks that clash, the one that comes first here keeps its place.
type Precedence = begun_and_pinned | begun | pinned | ordinary

fn Break.precedence(self, time_off: Span?, now: Time) -> Precedence {
  match (@has_begun(time_off, now), @is_pinned) {
    (true, true) => :begun_and_pinned
    (true, false) => :begun
    (false, true) => :pinned
    (false, false) => :ordinary
  }
}

fn uncrowded(hours: Span, breaks: [Break], time_off: Span?, now: Time) -> Shift {
  require breaks.size <= most_breaks
  claim result.hours == hours and result.breaks.size == breaks.size
  claim every i, item in breaks { result.breaks[i].is_kept_or_unplaced(item) }
  claim every i, item in breaks { item.is_settled(i, hours, result.breaks, time_off, now) }
  claim never panics

  var kept = breaks.map(item => item.moved_to(none))
  for turn, precedence in Precedence.all {
    invariant kept.size == breaks.size and all_fit(hours, kept)
    invariant every j, tried in breaks { kept[j].is_kept_or_unplaced(tried) }
    invariant every j, tried in breaks {
      if Int(tried.precedence(time_off, now)) < turn {
        tried.is_settled(j, hours, kept, time_off, now)
      } else {
        kept[j].start is none
      }
    }

    for i, item in breaks {
      invariant kept.size == breaks.size and all_fit(hours, kept)
      invariant every j, tried in breaks { kept[j].is_kept_or_unplaced(tried) }
      invariant every j, tried in breaks {
        if Int(tried.precedence(time_off, now)) < (if j < i { turn + 1 } else { turn }) {
          tried.is_settled(j, hours, kept, time_off, now)
        } else {
          kept[j].start is none
        }
      }

      if item.precedence(time_off, now) == precedence and item.fits(hours, kept) { kept[i] = item }
    }
  }

  Shift.of(hours, kept) else panic("every break that didn't fit has lost its start")
}

fn Break.fits(self, hours: Span, others: [Break]) -> Bool {
  @start is not none and @is_within(hours) and others.all(other => @is_apart_from(other))
}

spec fn all_fit(hours: Span, breaks: [Break]) -> Bool {
  every i, item in breaks {
    item.is_within(hours) and every j, other in breaks { i == j or item.is_apart_from(other) }
  }
}

spec fn Break.is_settled(
  self,
  index: Int,
  hours: Span,
  kept: [Break],
  time_off: Span?,
  now: Time,
) -> Bool {
  kept.get(index)?.start == @start or @is_crowded_out(hours, kept, time_off, now)
}

spec fn Break.is_kept_or_unplaced(self, original: Break) -> Bool {
  @kind == original.kind and @length == original.length and (@start is none or self == original)
}

// The break runs past the shift, or into one that stays and has as good a right to.
spec fn Break.is_crowded_out(self, hours: Span, kept: [Break], time_off: Span?, now: Time) -> Bool {
  not @is_within(hours) or any other in kept {
    not @is_apart_from(other)
      and Int(other.precedence(time_off, now)) <= Int(@precedence(time_off, now))
  }
}

// A break that has no place can't stay pinned.
fn Break.moved_to(self, start: Time?) -> Break {
  Break { ..self, start, is_pinned: @is_pinned and start is not none }
}

// Moves one break, or takes it off the day. Returns none if there's no room for it at `start`.
pub fn Shift.with_start(self, index: Size, start: Time?) -> Shift? {
  require index < @breaks.size
  claim if result is some(moved) {
    moved.has_breaks_of(self) and moved.breaks[index].start == start
  }

  claim if result is some(moved) {
    every i in 0..@breaks.size { i == index or moved.breaks[i] == @breaks[i] }
  }

  claim (result is none) == (start is some(time) and not @has_room(index, time))

  // There's always room for a break where it already is.
  claim if start is not none and start == @breaks[index].start { result == self }

  var breaks = copy @breaks
  breaks[index] = breaks[index].moved_to(start)

  // If the break has no room, that shows in its first or last slot, or where it meets another.
  prove if start is some(time) and @has_room(index, time) {
    @hours.has(time) and @hours.has(time + @breaks[index].length - 1)
  }

  prove every i, other in @breaks {
    if i != index
        and (start, other.start) is (some(time), some(other_time))
        and @has_room(index, time) {
      not other.covers(time) and not breaks[index].covers(other_time)
    }
  }

  Shift.of(@hours, breaks, time_off: @time_off)
}

// Each slot that the break would take is in the shift, and isn't another break's.
spec fn Shift.has_room(self, index: Size, start: Time) -> Bool {
  require index < @breaks.size

  every slot in start..start + @breaks[index].length {
    @hours.has(slot) and every i, other in @breaks { i == index or not other.covers(slot) }
  }
}

pub fn Shift.is_off(self, slot: Int) -> Bool { @time_off is some(off) and off.has(slot) }

pub fn Shift.is_all_off(self) -> Bool { @time_off == @hours }

pub fn Shift.suits_time_off(self, now: Time) -> Bool {
  @breaks.all(item => item.suits(@time_off, now))
}

// An excused break keeps its start, so that it comes back if the time off is cleared.
pub fn Shift.is_excused(self, item: Break) -> Bool {
  claim result
    == (item.start is some(start) and @is_off(start) and @is_off(start + item.length - 1))

  item.is_inside(@time_off)
}

pub fn Shift.has_begun(self, item: Break, now: Time) -> Bool {
  claim result == (not @is_excused(item) and any slot in 0..now { item.covers(slot) })

  prove if item.start is some(start) { item.covers(start) }
  item.has_begun(@time_off, now)
}

// Suggestions leave such a break as it is.
pub fn Shift.is_fixed(self, item: Break, now: Time) -> Bool {
  claim result == (@is_excused(item) or (item.start is some(start) and start < now))

  @has_begun(item, now) or @is_excused(item)
}

// Whether a break may be given this start, if no other is in the way.
pub fn Shift.is_open(self, item: Break, start: Time, now: Time) -> Bool {
  claim result == (start >= now and not @is_off_during(start, item.length))

  moved = item.moved_to(start)
  prove if @time_off is some(off) and not moved.is_clear_of(off) { @is_off(max(start, off.from)) }
  start >= now and moved.is_clear_of(@time_off)
}

spec fn Shift.is_off_during(self, start: Time, length: Length) -> Bool {
  any slot in start..start + length { @is_off(slot) }
}

// A move that the lead may make, once the day has got as far as `now`.
pub fn Shift.after_move(self, index: Size, start: Time?, now: Time) -> Shift? {
  require index < @breaks.size
  claim if result is some(moved) { @with_start(index, start) == moved }
  claim if result is some(moved) and @suits_time_off(now) { moved.suits_time_off(now) }

  // Any start from Now onward that has room and is clear of time off will do, unless the break has
  // begun.
  claim (result is none)
    == (@has_begun(@breaks[index], now)
      or (start is some(time)
        and (time < now
          or @is_off_during(time, @breaks[index].length)
          or not @has_room(index, time))))

  item = @breaks[index]
  if @has_begun(item, now) { return none }
  if start is some(time) and not @is_open(item, time, now) { return none }
  @with_start(index, start)
}

pub fn Shift.with_pin(self, index: Size, is_pinned: Bool) -> Shift {
  var changed = copy self
  changed.breaks[index].is_pinned = is_pinned
  changed
}

pub fn Shift.with_only(self, is_kept: fn(Break) -> Bool) -> Shift {
  Shift { ..self, breaks: @breaks.filter(is_kept) }
}

// The two shifts have the same hours, time off and breaks, each at its full length.
pub spec fn Shift.has_breaks_of(self, other: Shift) -> Bool {
  @hours == other.hours
    and @time_off == other.time_off
    and @breaks.size == other.breaks.size
    and every i in 0..@breaks.size {
      @breaks[i].kind == other.breaks[i].kind and @breaks[i].length == other.breaks[i].length
    }
}

pub fn Shift.is_on_phones(self, slot: Int) -> Bool {
  @hours.has(slot) and not @is_off(slot) and not @breaks.any(item => item.covers(slot))
}

pub fn Shift.is_resting(self, slot: Int) -> Bool {
  // Training is work, and a break that isn't placed is no rest.
  claim result
    == (@is_off(slot) or any item in @breaks {
      item.kind != :training and item.start is some(start) and 0 <= slot - start < item.length
    })

  @is_off(slot) or @breaks.any(item => item.kind.is_rest and item.covers(slot))
}

// Any run of the shift that's longer than `limit` has some rest in it.
pub spec fn Shift.rests_often_enough(self, limit: Length) -> Bool {
  every first in @hours.from..@hours.to - limit { @rests_within(first, limit) }
}

spec fn Shift.rests_within(self, first: Int, limit: Length) -> Bool {
  any slot in first..=first + limit { @is_resting(slot) }
}

// The stretches of work that go on for longer than `limit` without a rest.
pub fn Shift.long_stretches(self, limit: Length) -> List<Span> {
  claim result.is_empty() == @rests_often_enough(limit)

  var found = List<Span>(), from: Time = @hours.from
  for slot in @hours.from..@hours.to {
    invariant every worked in from..slot { not @is_resting(worked) }
    invariant if found.is_empty() {
      every first in @hours.from..from { @rests_within(first, limit) }
    }

    if @is_resting(slot) {
      if slot - from > limit { found.push(Span { from, to: slot }) }
      from = slot + 1
    }
  }

  if @hours.to - from > limit { found.push(Span { from, to: @hours.to }) }
  found
}

// Someone who is off for their whole shift has nothing to place.
pub fn Shift.needs_place(self, item: Break) -> Bool { item.start is none and not @is_all_off() }

pub spec fn Shift.has_nothing_to_place(self) -> Bool {
  @time_off == @hours or every item in @breaks { item.start is not none }
}

pub fn Shift.unplaced_count(self) -> Size { @breaks.count(item => @needs_place(item)) }

pub fn Shift.is_complete(self, longest_stretch: Length) -> Bool {
  claim result == (@rests_often_enough(longest_stretch) and @has_nothing_to_place())

  @unplaced_count() == 0 and @long_stretches(longest_stretch).is_empty()
}
