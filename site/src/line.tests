import ./fixtures { office_hours }

test "a typical day has all of its calls, and only within its hours" (
  total: DayCalls,
  hours: Span,
) {
  calls = typical_day(total, hours) catch e {
    match e {
      :too_small => expect 0 < total.units < hours.length()
      // The peak is less than four times the average.
      :too_large => expect total > CallCount(max(most_calls, most_calls * hours.length() / 4))
    }

    return
  }

  expect calls.sum(count => count.units) == total.units
  expect calls[hours.from..hours.to].sum(count => count.units) == total.units
}

test "a typical day peaks in the morning, and dips at lunch" {
  calls = typical_day(4000, Span { from: 32, to: 72 })
  (opening, morning, lunch, afternoon) = (calls[32], calls[44], calls[52], calls[59])
  expect opening < lunch < afternoon < morning
}

type FewCalls = CallCount where 0.96 <= it <= 200

test "a quiet day has calls in every quarter hour that the line is open" (
  total: FewCalls,
  hours: Span,
) {
  calls = typical_day(total, hours)
  for slot, count in calls { expect (count > 0) == hours.has(slot) }
}

test "however quiet the day, no quarter hour has more than its morning peak" (total: FewCalls) {
  calls = typical_day(total, Span { from: 32, to: 72 })
  (opening, morning, lunch, afternoon) = (calls[32], calls[44], calls[52], calls[59])
  expect opening <= lunch <= afternoon <= morning and opening < morning
  expect calls[43..=44].max() == calls.max()
}

expect typical_day(0.32, office_hours)[36..68].all(count => count == 0.01)
expect typical_day(0.31, office_hours) fails BadTotal.too_small
expect typical_day(0, office_hours).all(count => count == 0)
