import test_tabs { css }
import ./fixtures { mail, maps, small_desk }
import ./page_helpers { figures, open_desk, staffing }

with test_tabs

test "the board shows each line's staffing, needs and waits" {
  tab = open_desk(small_desk())
  expect staffing(tab, mail) == "333321333333"
  expect staffing(tab, maps) == "222222222222"
  expect tab.texts(css("#line-{mail} .needed span"))[10..14] == ["3", "3", "0", "0"]
  expect tab.texts(css(".line .badge")) == ["Overloaded", "Average wait 9 s"]
  expect figures(tab) == ["Overloaded", "Overloaded", "1", "1"]
  expect tab.name_of(css(".column.is-late"))
    == "10:00: 1 min 40 s. 3 calls forecast, 2 on the phones, 3 needed."
  expect tab.name_of(css(".column.is-overloaded"))
    == "10:15: Overloaded. 3 calls forecast, 1 on the phones, 3 needed."
}

test "bars are drawn to scale, above the breaks that cause them" {
  tab = open_desk(small_desk())
  late = tab.bounding_box(css(".column.is-late .bar"))
  overloaded = tab.bounding_box(css(".column.is-overloaded"))
  lunch = tab.bounding_box(css(".piece.kind-lunch"))

  // A full bar is two and a half times the 60 s target, and this wait is 100 s.
  expect (late.height / overloaded.height - 100.0 / 150.0).abs() < 0.02
  expect (lunch.x - late.x).abs() < 2.0
  expect (lunch.x + lunch.width - overloaded.x - overloaded.width).abs() < 2.0
}

test "anyone who works too long without a rest is flagged" {
  var desk = small_desk()
  desk.rules.longest_stretch = 5
  tab = open_desk(desk)
  expect tab.count(css(".track .too-long")) == 5
  expect tab.count(css(`[aria-label="Ann works 1 h 30 min without a rest, 10:30–12:00"]`)) == 1
}
