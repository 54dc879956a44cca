// The one span of a shift for which an agent is away, and what that does to their breaks.
part of shift

fn has_time_for(hours: Span, time_off: Span?) -> Bool { hours.contains(time_off else return true) }

pub fn Shift.is_off(self, slot: Int) -> Bool { @time_off is some(off) and off.has(slot) }

spec fn Shift.is_off_during(self, start: Time, length: Length) -> Bool {
  any slot in start..start + length { @is_off(slot) }
}

pub fn Shift.is_all_off(self) -> Bool { @time_off == @hours }

// An excused break keeps its start, so that it comes back if the time off is cleared.
pub fn Shift.is_excused(self, item: Break) -> Bool {
  claim result
    == (item.start is some(start) and @is_off(start) and @is_off(start + item.length - 1))

  item.is_inside(@time_off)
}

// A break may be partly inside time off only if it was already under way, and so was cut short.
fn Break.suits(self, time_off: Span?, now: Time) -> Bool {
  claim if (@start, time_off) is (some(start), some(off)) {
    slots_inside = min(start + @length, off.to) - max(start, off.from)
    result == (slots_inside <= 0 or slots_inside == @length or start < min(now, off.from))
  } else {
    result
  }

  (some(start), some(off)) = (@start, time_off) else return true
  @is_clear_of(off) or @is_inside(off) or (start < now and start < off.from)
}

pub fn Shift.suits_time_off(self, now: Time) -> Bool {
  @breaks.all(item => item.suits(@time_off, now))
}

pub fn Shift.with_time_off(self, time_off: Span?, now: Time) -> Shift {
  Shift.keeping_what_fits(@hours, @breaks, time_off: time_off, now: now)
}

pub fn Shift.without_time_off(self) -> Shift { Shift { ..self, time_off: none } }
