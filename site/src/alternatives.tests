import ./agent { Agent, Loan }
import ./fixtures { mail, morning_shift, small_desk }
import ./shift { Break }

const bobs_break = BreakRef { agent: 1, item: 0 }

test "each place for a break has the waiting that it would add" {
  options = for_break(small_desk(), bobs_break)

  // Three callers each wait 100 s in place of 13.636 s, and so 40 s too long, unless Ann is at
  // lunch.
  expect options[0].cost == Cost { lateness: 120_000, waiting: 259_092 }
  expect options[0].worst == :average(100_000)
  expect options.map(it => it.added_tenths() else -1)
    == [44, 44, 44, 44, -1, -1, 44, 44, 44, 44, 44, 44]
}

test "a long break is overloaded if any slot of it is" {
  options = for_break(small_desk(), BreakRef { agent: 0, item: 0 })
  expect options.map(it => it.added_tenths() else -1)
    == [87, 87, 87, 87, -1, -1, 87, 87, 87, 87, 87]
}

test "a lent agent's break costs the line that they're lent to" {
  var desk = small_desk()
  shift = morning_shift([Break { kind: :coffee, length: 1 }])
  loans = [Loan { line: mail, span: Span { from: 40, to: 41 } }]
  desk.put_agent(Agent { ..desk.agents[3], shift, loans })
  options = for_break(desk, BreakRef { agent: 3, item: 0 })
  expect options[3].worst == :average(150_000)
  expect options[4].worst == :average(100_000)
}

test "a start is overloaded by the line that the agent would answer then, and by no other" {
  var desk = small_desk()
  desk.set_shift(3, morning_shift([Break { kind: :lunch, length: 2 }]))
  dis_lunch = BreakRef { agent: 3, item: 0 }
  expect for_break(desk, dis_lunch).all(it => it.worst == :average(150_000))

  // Mail is overloaded at 10:15 without her.
  desk.put_agent(Agent {
    ..desk.agents[3],
    loans: [Loan { line: mail, span: Span { from: 41, to: 42 } }],
  })

  overloaded = for_break(desk, dis_lunch).filter(it => it.worst is :overloaded)
  expect overloaded.map(it => it.span.label()) == ["10:00–10:30", "10:15–10:45"]
}

test "the best place keeps to the longest stretch, even at the price of an overload" {
  options = for_break(small_desk(), bobs_break)
  expect best(options, 12)?.span.label() == "09:30–09:45"
  expect best(options, 6)?.span.label() == "10:30–10:45"
  expect best(options[..6], 6)?.worst == some(Wait.overloaded)
  expect best(options, 5) is none
}

test "training isn't blamed for a lunch that's badly placed" {
  var desk = small_desk()
  lunch = Break { kind: :lunch, length: 2, start: 36 }
  desk.set_shift(2, morning_shift([Break { kind: :training, length: 2 }, lunch]))
  options = for_break(desk, BreakRef { agent: 2, item: 0 })
  expect not options.any(it => it.is_badly_spaced(options))
}
