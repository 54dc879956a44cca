// Dragging a break.
import test_tabs { BrowserTab, css }
import ./fixtures { mail, small_desk }
import ./page_helpers { open_desk, staffing }

with test_tabs

// The chart is as wide as the day, which has 32 slots from 09:00.
fn chart() -> Text { css("#line-{mail} .chart") }

fn middle_of(tab: BrowserTab, slot: Int) -> F64 {
  tab.bounding_box(chart()).width * (F64(slot - 36) + 0.5) / 32.0
}

fn drag_lunch(tab: BrowserTab, slot: Int) {
  tab.point_at(css(".piece.kind-lunch"), middle_of(tab, 36), 10.0)
  tab.pointer_down()
  tab.point_at(chart(), middle_of(tab, slot), 10.0)
}

test "a dragged break is shaded on its way, and lands where it's dropped" {
  tab = open_desk(small_desk())
  drag_lunch(tab, 44)
  expect tab.count(css(".shade")) == 11
  tab.pointer_up()
  expect tab.is_visible("Ann: Lunch, 11:00–11:30") and tab.count(css(".shade")) == 0
  tab.press("enter")
  expect tab.count(css(".shade")) == 11
}

test "a break that's dragged past the shift stops at its end, at full length" {
  tab = open_desk(small_desk())
  drag_lunch(tab, 60)
  tab.pointer_up()
  expect tab.is_visible("Ann: Lunch, 11:30–12:00")
}

test "Escape ends a drag, even if the pointer goes on" {
  tab = open_desk(small_desk())
  drag_lunch(tab, 44)
  tab.press("escape")
  tab.point_at(chart(), middle_of(tab, 46), 10.0)
  tab.pointer_up()
  expect staffing(tab, mail) == "333321333333" and tab.count(css(".shade")) == 0
}

test "a touch that the browser takes over puts the break back" {
  tab = open_desk(small_desk())
  tab.finger_down(css(".piece.kind-lunch"), middle_of(tab, 36), 10.0)
  tab.finger_move(css(".piece.kind-lunch"), middle_of(tab, 40), 10.0)
  expect staffing(tab, mail) == "333332332233"
  tab.cancel_touch()
  expect staffing(tab, mail) == "333321333333" and tab.count(css(".shade")) == 0
}

test "a drag stops at Now, and doesn't move a break that has begun" {
  tab = open_desk(small_desk())
  tab.type("Now", "09:30")
  drag_lunch(tab, 36)
  tab.pointer_up()
  expect tab.is_visible("Ann: Lunch, 09:30–10:00")
  tab.type("Now", "09:45")

  // A test can't point at a disabled button, but it can at the row that's behind it.
  tab.point_at(css(".track:has(.kind-lunch)"), middle_of(tab, 38), 15.0)
  tab.pointer_down()
  for slot in [39, 44] {
    tab.point_at(css(".track:has(.kind-lunch)"), middle_of(tab, slot), 15.0)
  }

  expect tab.count(css(".hand-bar")) == 0
  tab.pointer_up()
  expect tab.is_visible("Ann: Lunch, 09:30–10:00")
}
