import ./fixtures { mail, morning, morning_shift, small_desk }
import ./shift { Break }

const all_morning = Risk { line: mail, span: morning, worst: :overloaded, agents_short: 1 }

test "only someone who knows the line is offered, and only until their own line needs them" {
  var desk = small_desk()
  desk.set_shift(3, morning_shift([Break { kind: :coffee, length: 1, start: 36 }]))
  desk.set_shift(4, morning_shift([Break { kind: :coffee, length: 1, start: 44 }]))
  cover = find_cover(desk, all_morning) else panic("Di can help")
  expect cover.agent.name == "Di" and cover.loan.span.label() == "09:15–11:00"

  desk.put_agent(cover.lent_agent())
  expect find_cover(desk, all_morning)?.loan.span.label() == "11:15–12:00"
}

test "nobody is offered if their own line would then miss its target" {
  var desk = small_desk(), line = copy desk.lines[1]
  line.target_seconds = 149
  desk.put_line(line)
  expect find_cover(desk, all_morning) is none
}
