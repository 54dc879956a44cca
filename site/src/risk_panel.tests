import test_tabs { css }
import ./clock { at }
import ./fixtures {
  drawn_desk, mail, maps, morning_shift, multiply_calls, office_desk, set_calls, small_desk,
}
import ./page_helpers { open_desk, staffing }

with test_tabs

test "the periods at risk are listed, with overloads first" {
  tab = open_desk(small_desk())
  expect tab.texts(css(".risk .plain")) == ["10:15–10:30 Mail", "10:00–10:15 Mail"]
  expect tab.texts(css(".risk p"))
    == ["Overloaded · 2 agents short", "1 min 40 s wait · 1 agent short"]
  expect tab.texts(css(".unfinished > *")) == ["Cy", "1 break to place"]
}

test "a borrowed agent leaves their own line, and can't be borrowed twice" {
  tab = open_desk(small_desk())
  tab.click(css(".risk.is-overloaded button", text: "Borrow Di"))
  expect staffing(tab, mail) == "333322333333"
  expect staffing(tab, maps) == "222221222222"
  tab.click("Borrow Di for 10:00–10:15")
  expect tab.texts(css(".risk > *")) == ["10:15–10:30 Mail", "1 min 40 s wait · 1 agent short"]
}

test "a plan with no risks says so" {
  var easy = small_desk()
  for index in 0..3 { easy.set_shift(index, morning_shift([])) }
  expect open_desk(easy).is_visible("Every line meets its target all day.")
}

test "a click on a period finds it on the board" {
  tab = open_desk(small_desk())
  tab.click("10:15–10:30 Mail")
  expect tab.is_focused(css(".column.is-overloaded"))
}

test "a loan is drawn under the period that it covers" {
  tab = open_desk(small_desk())
  period = tab.bounding_box(css(".column.is-overloaded"))
  tab.click(css(".risk.is-overloaded button", text: "Borrow Di"))
  loan = tab.bounding_box(css("#line-{maps} .on-loan", text: "Mail"))
  expect (loan.x - period.x).abs() < 1.0 and (loan.width - period.width).abs() < 1.0
}

// With no calls nothing is at risk, so only a break in a tray can stand in the way.
test "the board reassures just when no break is left to place, and counts those that are" {
  var desk = drawn_desk(u32(each(0..12)))
  multiply_calls(edit desk, 0)
  tab = open_desk(desk)
  in_trays = tab.count(css(".tray .piece"))
  expect tab.screen().contains("meets its target") == (in_trays == 0)
  counts = tab.texts(css(".left-out")).map(note => note.cut(' ').0.to_int())
  expect counts == if in_trays == 0 { [] } else { [some(in_trays)] }
}

test "a hundredth of a call that nobody is in for is an overload" {
  var desk = office_desk([[]], _ => 0)
  set_calls(edit desk, mail, at(17), 0.01)
  tab = open_desk(desk)
  expect tab.texts(css(".risk > *")) == ["17:00–17:15 Mail", "Overloaded · 1 agent short"]
  expect tab.name_of(css(".column.is-overloaded"))
    == "17:00: Overloaded. 0.01 calls forecast, 0 on the phones, 1 needed."
}
