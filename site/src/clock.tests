expect time_label(0) == "00:00"
expect time_label(39) == "09:45"
expect time_label(96) == "24:00"
expect at(9, minute: 45) == 39

expect length_label(3) == "45 min"
expect length_label(8) == "2 h"
expect length_label(10) == "2 h 30 min"

expect Span.between(40, 40) is none
expect Span.between(95, 97) is none

test "spans that only touch don't overlap" {
  morning = Span { from: 36, to: 48 }
  expect morning.label() == "09:00–12:00"
  expect morning.has(47) and not morning.has(48)
  expect not morning.overlaps(Span { from: 48, to: 50 })
  expect morning.overlaps(Span { from: 47, to: 50 })
}
