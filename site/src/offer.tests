import ./borrowing { borrow_all }
import ./fixtures { mail, maps, morning, morning_shift, small_desk }
import ./erlang { CallCount, Calls }
import ./risks { find_risks }
import ./shift { Break, Shift }

const all_morning = Risk { line: mail, span: morning, worst: :overloaded, agents_short: 1 }

test "only someone who knows the line is offered, and only until their own line needs them" {
  var desk = small_desk()
  desk.set_shift(3, morning_shift([Break { kind: :coffee, length: 1, start: 36 }]))
  desk.set_shift(4, morning_shift([Break { kind: :coffee, length: 1, start: 44 }]))
  offer = find_offer(desk, all_morning) else panic("Di can help")
  expect offer.agent.name == "Di" and offer.loan.span.label() == "09:15–11:00"

  desk = offer.applied_to(desk)
  expect find_offer(desk, all_morning)?.loan.span.label() == "11:15–12:00"
}

test "nobody is offered if their own line would then miss its target" {
  var desk = small_desk()
  desk.put_line(Line { ..desk.lines[1], target_seconds: 149 })
  expect find_offer(desk, all_morning) is none
}

test "someone is offered if their own line would just meet its target" {
  var desk = small_desk()
  desk.put_line(Line { ..desk.lines[1], target_seconds: 150 })
  expect find_offer(desk, all_morning)?.loan.span == morning
}

test "the offer is of whoever can help for longest, and then whoever is missed least" {
  var desk = small_desk()
  desk.put_line(Line { ..desk.lines[1], id: 9, name: "Idle", calls: List.filled(96, 0) })
  desk.put_agent(Agent { ..desk.agents[3], id: 16, name: "Flo", home: 9 })
  expect find_offer(desk, all_morning)?.agent.name == "Flo"

  desk.set_shift(5, morning_shift([Break { kind: :coffee, length: 1, start: 47 }]))
  expect find_offer(desk, all_morning)?.agent.name == "Di"
}

test "once a line has lent all that it can spare, nobody else is taken from it" {
  var desk = small_desk()
  desk.put_agent(Agent { ..desk.agents[4], also_knows: [mail] })
  offer = find_offer(desk, all_morning) else panic("Di or Ed can help")
  expect offer.agent.home == maps and find_offer(offer.applied_to(desk), all_morning) is none
}

// Each line is overloaded in every other quarter hour, and each agent knows every line.
fn crowded_desk(lines: Int, agents: Int) -> Desk {
  var desk = Desk()
  ids = List.filled_by(lines, id => id)
  for id in ids {
    calls: List<Calls> = List.filled_by(96, slot => CallCount((slot + id) % 2 * 999))
    desk.put_line(Line { id, name: "Line", call_seconds: 300, target_seconds: 60, calls })
  }

  shift = Shift.keeping_what_fits(Span { from: 0, to: 96 }, [])
  for id in 0..agents {
    home = id % lines
    also_knows = ids.filter(other => other != home)
    desk.put_agent(Agent { id, name: "Agent", home, shift, also_knows })
  }

  desk
}

// The board asks for all of these after every change, so this has to stay within a test's limits.
test "a large desk gets an offer for each of its many risks" {
  desk = crowded_desk(8, 240)
  risks = find_risks(desk)
  expect risks.size == 384 and risks.all(risk => find_offer(desk, risk)?.loan.span == risk.span)
}

// In each quarter hour, the same agent is offered to all four lines that are overloaded.
test "on a large desk, Borrow all makes one loan in each quarter hour" {
  done = borrow_all(crowded_desk(8, 240))
  expect done.taken.size == 96 and done.passed_over == 288
  expect done.desk.agents.sum(agent => Int(agent.loans.size)) == 96
}
