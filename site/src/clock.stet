// The day is cut into quarter hours, called slots, which are counted from midnight.

pub const slots_per_hour = 4
pub const slots_per_day = 96
pub const minutes_per_slot = 15

// A boundary between slots. 0 is the midnight that starts the day, and 96 the one that ends it.
pub type Time = Int where 0 <= it <= slots_per_day

// A length of time, in slots.
pub type Length = Int where 1 <= it <= slots_per_day

// The slots from `from` up to, but not including, `to`.
pub data Span { from: Time, to: Time } where from < to

pub fn Span.between(from: Int, to: Int) -> Span? {
  if 0 <= from < to <= slots_per_day { Span { from, to } } else { none }
}

pub fn Span.length(self) -> Int { @to - @from }

pub fn Span.has(self, slot: Int) -> Bool { @from <= slot < @to }

pub fn Span.contains(self, other: Span) -> Bool { @from <= other.from and other.to <= @to }

pub fn Span.overlaps(self, other: Span) -> Bool { @from < other.to and other.from < @to }

// The shortest span that takes in both.
pub fn Span.joined(self, other: Span) -> Span {
  Span { from: min(@from, other.from), to: max(@to, other.to) }
}

pub fn Span.label(self) -> Text { "{time_label(@from)}–{time_label(@to)}" }

pub fn time_label(time: Int) -> Text {
  minutes = time % slots_per_hour * minutes_per_slot
  "{(time / slots_per_hour).zero_pad(2)}:{minutes.zero_pad(2)}"
}

pub fn length_label(slots: Int) -> Text {
  match (slots / slots_per_hour, slots % slots_per_hour * minutes_per_slot) {
    (0, minutes) => "{minutes} min"
    (hours, 0) => "{hours} h"
    (hours, minutes) => "{hours} h {minutes} min"
  }
}

// The time that a clock shows as hour:minute.
pub fn at(hour: Int, minute: Int = 0) -> Time { hour * slots_per_hour + minute / minutes_per_slot }
