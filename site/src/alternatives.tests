import ./agent { Agent, Loan }
import ./fixtures { mail, morning_shift, small_desk }
import ./shift { Break }

const bobs_break = BreakRef { agent: 1, item: 0 }

test "each place for a break has the waiting that it would add" {
  options = alternatives(small_desk(), bobs_break)

  // Three callers each wait 100 s in place of 13.636 s, unless Ann is at lunch.
  expect options[0].cost == Cost { waiting: 259_092 }
  expect options[0].worst == :average(100_000)
  expect options.map(it => it.added_minutes() else -1) == [5, 5, 5, 5, -1, -1, 5, 5, 5, 5, 5, 5]
}

test "a long break is overloaded if any slot of it is" {
  options = alternatives(small_desk(), BreakRef { agent: 0, item: 0 })
  expect options.map(it => it.added_minutes() else -1) == [9, 9, 9, 9, -1, -1, 9, 9, 9, 9, 9]
}

test "a lent agent's break costs the line that they're lent to" {
  var desk = small_desk()
  shift = morning_shift([Break { kind: :coffee, length: 1 }])
  loans = [Loan { line: mail, span: Span { from: 40, to: 41 } }]
  desk.put_agent(Agent { ..desk.agents[3], shift, loans })
  options = alternatives(desk, BreakRef { agent: 3, item: 0 })
  expect options[3].worst == :average(150_000)
  expect options[4].worst == :average(100_000)
}

test "the best place keeps to the longest stretch, even at the price of an overload" {
  options = alternatives(small_desk(), bobs_break)
  expect best_alternative(options, 12)?.span.label() == "09:30–09:45"
  expect best_alternative(options, 6)?.span.label() == "10:30–10:45"
  expect best_alternative(options[..6], 6)?.worst == some(Wait.overloaded)
  expect best_alternative(options, 5) is none
}
