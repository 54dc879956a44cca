// Which breaks may move, and where to.
part of shift

pub fn Shift.has_begun(self, item: Break, now: Time) -> Bool {
  claim result == (not @is_excused(item) and any slot in 0..now { item.covers(slot) })

  prove if item.start is some(start) { item.covers(start) }
  item.has_begun(@time_off, now)
}

// Suggestions leave such a break as it is.
pub fn Shift.is_fixed(self, item: Break, now: Time) -> Bool {
  claim result == (@is_excused(item) or (item.start is some(start) and start < now))

  @has_begun(item, now) or @is_excused(item)
}

// Whether a break may be given this start, if no other is in the way.
pub fn Shift.is_open(self, item: Break, start: Time, now: Time) -> Bool {
  claim result == (start >= now and not @is_off_during(start, item.length))

  moved = item.moved_to(start)
  prove if @time_off is some(off) and not moved.is_clear_of(off) { @is_off(max(start, off.from)) }
  start >= now and moved.is_clear_of(@time_off)
}

// A move that the lead may make, once the day has got as far as `now`.
pub fn Shift.after_move(self, index: Size, start: Time?, now: Time) -> Shift? {
  require index < @breaks.size
  claim if result is some(moved) { @with_start(index, start) == moved }
  claim if result is some(moved) and @suits_time_off(now) { moved.suits_time_off(now) }

  // Any start from Now onward that has room and is clear of time off will do, unless the break has
  // begun.
  claim (result is none)
    == (@has_begun(@breaks[index], now)
      or (start is some(time)
        and (time < now
          or @is_off_during(time, @breaks[index].length)
          or not @has_room(index, time))))

  item = @breaks[index]
  if @has_begun(item, now) { return none }
  if start is some(time) and not @is_open(item, time, now) { return none }
  @with_start(index, start)
}

// Moves one break, or takes it off the day. Returns none if there's no room for it at `start`.
pub fn Shift.with_start(self, index: Size, start: Time?) -> Shift? {
  require index < @breaks.size
  claim if result is some(moved) {
    moved.has_breaks_of(self) and moved.breaks[index].start == start
  }

  claim if result is some(moved) {
    every i in 0..@breaks.size { i == index or moved.breaks[i] == @breaks[i] }
  }

  claim (result is none) == (start is some(time) and not @has_room(index, time))

  // There's always room for a break where it already is.
  claim if start is not none and start == @breaks[index].start { result == self }

  var breaks = copy @breaks
  breaks[index] = breaks[index].moved_to(start)

  // If the break has no room, that shows in its first or last slot, or where it meets another.
  prove if start is some(time) and @has_room(index, time) {
    @hours.has(time) and @hours.has(time + @breaks[index].length - 1)
  }

  prove every i, other in @breaks {
    if i != index
        and (start, other.start) is (some(time), some(other_time))
        and @has_room(index, time) {
      not other.covers(time) and not breaks[index].covers(other_time)
    }
  }

  Shift.of(@hours, breaks, time_off: @time_off)
}

// Each slot that the break would take is in the shift, and isn't another break's.
spec fn Shift.has_room(self, index: Size, start: Time) -> Bool {
  require index < @breaks.size

  every slot in start..start + @breaks[index].length {
    @hours.has(slot) and every i, other in @breaks { i == index or not other.covers(slot) }
  }
}

pub fn Shift.with_pin(self, index: Size, is_pinned: Bool) -> Shift {
  var changed = copy self
  changed.breaks[index].is_pinned = is_pinned
  changed
}

// The two shifts have the same hours, time off and breaks, each at its full length.
pub spec fn Shift.has_breaks_of(self, other: Shift) -> Bool {
  @hours == other.hours
    and @time_off == other.time_off
    and @breaks.size == other.breaks.size
    and every i in 0..@breaks.size {
      @breaks[i].kind == other.breaks[i].kind and @breaks[i].length == other.breaks[i].length
    }
}
