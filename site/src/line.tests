test "a typical day has all of its calls, and only within its hours" (
  total: DayCalls,
  hours: Span,
) {
  calls = typical_day(total, hours) else {
    // The peak is less than four times the average.
    expect total > max(most_calls, most_calls * hours.length() / 4)
    return
  }

  expect calls.sum(count => Int(count)) == total
  expect calls[hours.from..hours.to].sum(count => Int(count)) == total
}

test "a typical day peaks in the morning, and dips at lunch" {
  calls = typical_day(4000, Span { from: 32, to: 72 }) else panic("the calls fit")
  (opening, morning, lunch, afternoon) = (calls[32], calls[44], calls[52], calls[59])
  expect opening < lunch < afternoon < morning
}

type FewCalls = Int where 1 <= it <= 200

test "a quiet day has calls in every quarter hour that the line is open" (
  total: FewCalls,
  hours: Span,
) {
  calls = typical_day(total, hours) else panic("a call or more can be shared out")
  for slot, count in calls { expect (count > 0) == hours.has(slot) }
}
