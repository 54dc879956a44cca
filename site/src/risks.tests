import ./erlang { CallCount }
import ./fixtures { mail, maps, morning, set_calls, small_desk }

test "an overload is listed first, and apart from the long wait that it touches" {
  expect find_risks(small_desk()) == [
    Risk { line: mail, span: Span { from: 41, to: 42 }, worst: :overloaded, agents_short: 2 },
    Risk { line: mail, span: Span { from: 40, to: 41 }, worst: :average(100_000), agents_short: 1 },
  ]
}

test "a line that nobody answers is one long overload" {
  var desk = small_desk()
  for id in [14, 15] { desk.remove_agent(id) }
  expect find_risks(desk)[0]
    == Risk { line: maps, span: morning, worst: :overloaded, agents_short: 1 }
}

test "every line's periods are listed in order of time, each with its own worst slot" {
  var desk = small_desk()
  for (slot, calls) in [(0, 1), (37, 4), (38, 5), (39, 4), (94, 9), (95, 1)] {
    set_calls(edit desk, maps, slot, CallCount(calls))
  }

  // With two agents, four calls wait 240 s and five wait 681.8 s. Nine calls need four agents.
  listed =
    find_risks(desk).map(it => "{it.span.label()} {it.line} {it.worst.label()} {it.agents_short}")
  expect listed == [
    "00:00–00:15 {maps} Overloaded 1",
    "10:15–10:30 {mail} Overloaded 2",
    "23:30–24:00 {maps} Overloaded 4",
    "09:15–10:00 {maps} 11 min 22 s 1",
    "10:00–10:15 {mail} 1 min 40 s 1",
  ]
}

expect find_risks(Desk()).is_empty()
