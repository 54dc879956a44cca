import json
import ./desk { Desk }
import ./fixtures { mail, maps, saved_with_loans }

fn can_be_read(saved: Str) -> Bool { json.try_decode<Desk>(saved) is not none }

test "saved loans may touch each other, and the ends of the shift" {
  desk = json.decode<Desk>(saved_with_loans([(mail, 40, 48), (mail, 36, 40)]))
  expect desk.agents[3].loans.map(loan => loan.span.label()) == ["10:00–12:00", "09:00–10:00"]
}

test "a plan can't hold a loan that the form would refuse" {
  expect not can_be_read(saved_with_loans([(mail, 40, 44), (mail, 36, 37), (mail, 43, 46)]))
  expect not can_be_read(saved_with_loans([(mail, 35, 40)]))
  expect not can_be_read(saved_with_loans([(mail, 44, 49)]))
  expect not can_be_read(saved_with_loans([(99, 40, 44)]))

  to_own_line = saved_with_loans([(maps, 40, 44)]).replace("[{mail}]", "[{mail},{maps}]")
  expect not can_be_read(to_own_line)
}
