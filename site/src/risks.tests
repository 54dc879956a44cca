import ./fixtures { mail, maps, morning, small_desk }

test "an overload is listed first, and apart from the long wait that it touches" {
  expect find_risks(small_desk()) == [
    Risk { line: mail, span: Span { from: 41, to: 42 }, worst: :overloaded, agents_short: 2 },
    Risk { line: mail, span: Span { from: 40, to: 41 }, worst: :average(100_000), agents_short: 1 },
  ]
}

test "a line that nobody answers is one long overload" {
  var desk = small_desk()
  for id in [14, 15] { desk.remove_agent(id) }
  expect find_risks(desk)[0]
    == Risk { line: maps, span: morning, worst: :overloaded, agents_short: 1 }
}

expect find_risks(Desk()).is_empty()
