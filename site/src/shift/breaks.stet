// One break, lunch or training, and how it lies against other times.
part of shift

// Training takes an agent off the phones, but it's still work.
pub table Kind | label: Str | is_rest: Bool {
  coffee       | "Break"    | true
  lunch        | "Lunch"    | true
  training     | "Training" | false
}

// A break with no start is waiting to be placed. Suggestions leave a pinned one where it is.
pub data Break { kind: Kind, length: Length, start: Time? = none, is_pinned: Bool = false }

pub fn Break.covers(self, slot: Int) -> Bool {
  @start is some(start) and start <= slot < start + @length
}

pub fn Break.span(self) -> Span? {
  start = try @start
  Span.between(start, start + @length)
}

pub fn Break.pinned_start(self) -> Time? {
  if @is_pinned { @start } else { none }
}

// A break that has no place can't stay pinned.
fn Break.moved_to(self, start: Time?) -> Break {
  Break { ..self, start, is_pinned: @is_pinned and start is not none }
}

fn Break.is_within(self, hours: Span) -> Bool {
  start = @start else return true
  hours.from <= start and start + @length <= hours.to
}

fn Break.is_apart_from(self, other: Break) -> Bool {
  (some(start), some(other_start)) = (@start, other.start) else return true
  start + @length <= other_start or other_start + other.length <= start
}

fn Break.is_clear_of(self, time_off: Span?) -> Bool {
  (some(start), some(off)) = (@start, time_off) else return true
  start + @length <= off.from or off.to <= start
}

fn Break.is_inside(self, time_off: Span?) -> Bool {
  @start is not none and time_off is some(off) and @is_within(off)
}

// A break that's excused by time off hasn't begun, however late it is.
fn Break.has_begun(self, time_off: Span?, now: Time) -> Bool {
  @start is some(start) and start < now and not @is_inside(time_off)
}
