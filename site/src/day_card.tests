import ./agent { Loan }
import ./fixtures { mail, maps, morning, small_desk }
import ./line { Line }

fn handed_out_desk() -> Desk {
  var desk = small_desk()
  mark_handed_out(edit desk)
  desk
}

fn changed_names(desk: Desk) -> Text {
  desk.agents.filter(agent => is_changed(desk, agent)).map(agent => "{agent.name}").join(" ")
}

expect changed_names(small_desk()) == "" and changed_names(handed_out_desk()) == ""

test "a card has changed only while its rows differ" {
  var desk = handed_out_desk()
  di = copy desk.agents[3]
  desk.put_agent(Agent { ..di, loans: [Loan { line: mail, span: morning }] })
  expect changed_names(desk) == "Di"
  desk.put_agent(Agent { ..di, name: "Diana" })
  desk.set_shift(0, desk.agents[0].shift.with_pin(0, true))
  desk.set_now(44)
  desk.rules.longest_stretch = 1
  expect changed_names(desk) == ""
}

test "a line's new name changes the cards that give it" {
  var desk = handed_out_desk()
  desk.put_line(Line { ..desk.lines[desk.line_index(maps)], name: "Atlas" })
  expect changed_names(desk) == "Di Ed"
}

test "a new agent's card has changed, even with the id and the day of one who has left" {
  var desk = handed_out_desk()
  ed = copy desk.agents[4]
  desk.remove_agent(ed.id)
  desk.put_agent(Agent { ..ed, id: each(ed.id, 99), name: "Flo" })
  expect changed_names(desk) == "Flo"
}

test "the first agent is new, if there were no cards to hand out" {
  var desk = small_desk()
  for agent in small_desk().agents { desk.remove_agent(agent.id) }
  mark_handed_out(edit desk)
  desk.put_agent(small_desk().agents[0])
  expect changed_names(desk) == "Ann"
}
