type Few = Int where 1 <= it <= 40
type FewCalls = CallCount where 0.01 <= it <= 40

// Five-minute calls, so that three of them keep one agent busy for the quarter hour.
fn demand(calls: Calls) -> Demand { Demand { calls, call_seconds: 300 } }

test "small queues have the waits that are worked out by hand" {
  // One agent who is busy a third of the time: 1/3 × 300 s / (2/3).
  expect demand(1).wait(1) == :average(150_000)

  // At one erlang, a third of callers wait for two agents, and an eleventh for three.
  expect demand(3).wait(2) == :average(100_000)
  expect demand(3).wait(3) == :average(13_636)
}

test "a line that's exactly full is overloaded" {
  expect demand(6).wait(2) == :overloaded
  expect Demand { calls: 6, call_seconds: 299 }.wait(2).label() == "743 min 46 s"
}

test "a line with no agents is overloaded only if someone calls" {
  expect demand(1).wait(0) == :overloaded
  expect demand(0).wait(0) == :no_calls
}

test "a busier day can overload a line" {
  expect Demand { ..demand(5), volume: 119 }.wait(2) is :average(_)
  expect Demand { ..demand(5), volume: 120 }.wait(2) == :overloaded
}

test "the largest line gets a long wait when it's nearly full" {
  largest = Demand { calls: 9999, call_seconds: 7200, volume: 200 }
  expect largest.wait(159_984) == :overloaded
  expect not largest.wait(159_985).meets(7000)
}

test "the wait matches the textbook's formula" (calls: FewCalls, spare: Few) {
  load = F64(calls) / 3.0
  agents = calls.units / 300 + spare
  var term = 1.0, below = 0.0
  for count in 1..=agents {
    below += term
    term = term * load / F64(count)
  }

  queued = term * F64(agents) / (F64(agents) - load)
  expected = queued / (below + queued) * 300_000.0 / (F64(agents) - load)
  :average(milliseconds) = demand(calls).wait(agents) else panic("the agents keep up")
  expect (F64(milliseconds) - expected).abs() <= 0.501
}

expect demand(0).agents_needed(60) == 0
expect demand(3).agents_needed(100) == 2
expect demand(3).agents_needed(99) == 3

expect Wait.average(60_000).label() == "1 min"
expect Wait.average(60_001).label() == "1 min 1 s"

test "the agents needed meet the target, and one fewer don't" (
  calls: FewCalls,
  target: CallSeconds,
) {
  needed = demand(calls).agents_needed(target)
  expect demand(calls).wait(needed).meets(target)
  expect not demand(calls).wait(needed - 1).meets(target)
}
