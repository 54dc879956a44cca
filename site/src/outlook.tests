import ./erlang { Demand }
import ./fixtures { mail, maps, morning_shift, set_calls, small_desk }

test "each slot's wait follows who is on the phones" {
  slots = estimates(small_desk(), 0)
  labels = [35, 36, 40, 41].map(slot => slots[slot].wait.label())
  expect labels == ["No calls", "14 s", "1 min 40 s", "Overloaded"]
  expect [35, 36, 40, 41].map(slot => slots[slot].status()) == [:fine, :fine, :late, :overloaded]
}

test "one overloaded slot leaves the day without an average" {
  expect summarize(small_desk())
    == Summary { average: :overloaded, worst: :overloaded, late_slots: 1, overloaded_slots: 1 }
}

test "one call that nobody is in for overloads the day, on any line and at any hour" {
  var desk = small_desk()
  desk.set_shift(1, morning_shift([]))
  expect summarize(desk).overloaded_slots == 0

  set_calls(edit desk, each(mail, maps), each(0, 95), 1)
  expect summarize(desk)
    == Summary { average: :overloaded, worst: :overloaded, late_slots: 2, overloaded_slots: 1 }
}

test "the day's average is over callers, and not over slots" {
  var desk = small_desk()
  desk.set_shift(1, desk.agents[1].shift.with_start(0, 44) else panic("11:00 is free"))

  // (9 × 100 s + 27 × 13.636 s + 12 × 8.571 s) / 48 callers
  expect summarize(desk) == Summary {
    average: :average(28_563),
    worst: :average(100_000),
    late_slots: 3,
    overloaded_slots: 0,
  }
}

expect summarize(Desk()).average == :no_calls

test "a large line that's all but full has its whole wait, and its sums don't overflow" {
  // 149 agents have a ten-thousandth of a second to spare. Exact fractions give 11,060,999,876 s.
  demand = Demand { calls: 149.47, call_seconds: 1229, volume: 73 }
  :average(milliseconds) = demand.wait(149) else panic("the agents just keep up")
  expect (F64(milliseconds) / 11_060_999_876_492.0 - 1.0).abs() < 0.000_001
  expect average_wait(List.filled(96, Estimate(demand, 149, 60))) == :average(milliseconds)
  expect demand.over_all_callers(milliseconds) / milliseconds == 109
}
