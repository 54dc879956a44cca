import ./clock { at }

const nine_to_three = Span { from: at(9), to: at(15) }
const coffee = Break { kind: :coffee, length: 1, start: at(10) }
const lunch = Break { kind: :lunch, length: 4, start: at(12) }

fn shift_with(breaks: [Break]) -> Shift {
  Shift.of(nine_to_three, breaks) else panic("the test's breaks fit")
}

test "a break may touch another one or the end of the shift, but not cross it" {
  shift = shift_with([coffee, lunch])
  expect shift.with_start(1, at(9)) is not none
  expect shift.with_start(1, at(9, minute: 15)) is none
  expect shift.with_start(1, at(14)) is not none
  expect shift.with_start(1, at(14, minute: 15)) is none
  expect shift.with_start(0, at(8, minute: 45)) is none
}

test "a break that's taken off the day loses its pin" {
  shift = shift_with([Break { ..lunch, is_pinned: true }])
  expect shift.with_start(0, none) == shift_with([Break { ..lunch, start: none }])
}

test "an agent is on the phones for the shift, less its breaks" {
  shift = shift_with([coffee, lunch, Break { kind: :training, length: 2 }])
  slot = each(0..96)
  expect shift.is_on_phones(slot) == (slot is 36..=39 | 41..=47 | 52..=59)
}

test "the stretches at both ends of the shift count, and one at the limit is allowed" {
  shift = shift_with([coffee, lunch])
  expect shift.long_stretches(8).is_empty()
  expect shift.long_stretches(7).map(it => it.label()) == ["13:00–15:00"]
  expect shift.long_stretches(3).map(it => it.label())
    == ["09:00–10:00", "10:15–12:00", "13:00–15:00"]
}

test "training doesn't end a stretch of work" {
  expect shift_with([Break { ..lunch, kind: :training }]).long_stretches(16) == [nine_to_three]
}
