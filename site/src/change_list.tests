import test_tabs { css }
import ./fixtures { mail, set_calls, small_desk }
import ./page_helpers { open_desk }

with test_tabs

test "once Now is set, each move is listed until the plan next changes" {
  var desk = small_desk()
  for slot in [44, 46, 47] { set_calls(edit desk, mail, slot, 1) }
  tab = open_desk(desk)
  tab.type("Now", "10:15")
  for target in ["Suggest breaks", "Day cards", "Board", "Suggest breaks"] { tab.click(target) }

  // Ann's lunch has begun. Bob's break leaves it, and he and Cy get the quiet slots.
  expect tab.texts(css(".changes li"))
    == ["Bob: Break, 10:15 → 11:00", "Cy: Training, not placed → 11:30"]
  expect tab.is_visible("Bob: Break, 11:00–11:15") and tab.is_visible("Cy: Training, 11:30–12:00")
  tab.click("Undo")
  expect tab.count(css(".changes")) == 0
}

test "before the day has started, moves are only counted" {
  tab = open_desk(small_desk())
  tab.click("Suggest breaks")
  expect tab.is_visible("Moved 2 breaks. Undo brings back your plan.")
    and tab.count(css(".changes")) == 0
}
