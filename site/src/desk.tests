import ./agent { Loan }
import ./fixtures { mail, maps, morning, morning_shift, set_calls, small_desk }
import ./shift { Break }

test "breaks and the ends of a shift take agents off their line" {
  desk = small_desk()
  counts = [35, 36, 40, 41, 42, 47, 48].map(slot => desk.headcounts(slot)[0])
  expect counts == [0, 3, 2, 1, 3, 3, 0]
}

test "a lent agent counts only on the other line, and on neither during a break" {
  var desk = small_desk()
  shift = morning_shift([Break { kind: :training, length: 1, start: 45 }])
  loan = Loan { line: mail, span: Span { from: 44, to: 47 } }
  desk.put_agent(Agent { ..desk.agents[3], shift, loans: [loan] })
  expect desk.headcounts(44) == [4, 1]
  expect desk.headcounts(45) == [3, 1]
  expect desk.headcounts(47) == [3, 2]
}

test "removing a line sends those who were lent to it home" {
  var desk = small_desk()
  desk.put_agent(Agent { ..desk.agents[3], loans: [Loan { line: mail, span: morning }] })
  expect not desk.can_remove_line(mail)
  for id in [11, 12, 13] { desk.remove_agent(id) }
  desk.remove_line(mail)
  expect desk.lines.map(line => line.id) == [maps]
  expect desk.headcounts(40) == [2]
}

test "the desk's hours stretch to calls that come when nobody is in" {
  var desk = small_desk()
  expect desk.hours().label() == "09:00–17:00"
  for slot in [at(6, minute: 45), at(23)] { set_calls(edit desk, mail, slot, 1) }
  expect desk.hours().label() == "06:00–24:00"
}

test "there's always an id that isn't in use" (ids: List<Int>) {
  expect not ids.has(unused_id(ids))
}
