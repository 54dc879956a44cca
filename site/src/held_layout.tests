// Whichever break is picked up, in whatever window, it stays under the pointer and hides nothing.
import test_tabs { BrowserTab, css, open_tab }
import ./clock { at }
import ./fixtures { rush_desk, short_rush, small_desk }
import ./page_helpers { open_desk }

with test_tabs

fn click_in_place(tab: BrowserTab, piece: Str) {
  tab.hover(css(piece))
  before = tab.bounding_box(css(piece))
  tab.click(css(piece))
  expect tab.bounding_box(css(piece)) == before

  (shades, bar) = (tab.bounding_box(css(".shades")), tab.bounding_box(css(".hand-bar")))
  expect not tab.bounding_boxes(css(".piece")).any(other => other.overlaps(shades))
  expect not bar.overlaps(before) and not bar.overlaps(shades)
  expect not bar.overlaps(tab.bounding_box(css(".attention")))
}

test "no break on the sample moves or hides anything, even if another was held" {
  set_time_limit(120s)
  tab = open_tab("/")
  (width, height) = each((1440, 900), (1920, 1080), (1100, 900))
  tab.resize(width, height)

  // Down the first line, on to the next near the foot of the window, and back up.
  for agent in [0, 2, 3, 8, 9, 1] { click_in_place(tab, "#piece-{agent}-1") }
}

test "a break in a tray stays put too, even as its starts are tried" {
  set_time_limit(120s)
  tab = open_desk(small_desk())
  (width, height) = each((1440, 900), (1200, 1000), (800, 700), (390, 900))
  tab.resize(width, height)
  for piece in ["#piece-1-0", "#unplaced-2-0"] { click_in_place(tab, piece) }

  before = tab.bounding_box(css("#unplaced-2-0"))
  tab.hover(css("#start-36"))
  expect tab.bounding_box(css("#unplaced-2-0")) == before
}

test "from the keyboard, the page scrolls to show the shades above the bar" {
  tab = open_desk(small_desk())
  (width, height) = each((1200, 480), (800, 600), (390, 700))
  tab.resize(width, height)
  tab.press_in("Cy: Training, 30 min, not placed", "enter")
  (shades, bar) = (tab.bounding_box(css(".shades")), tab.bounding_box(css(".hand-bar")))
  expect shades.y > 0.0 and shades.y + shades.height <= bar.y
}

test "the held row stays put when trying a start turns an overload into a wait" {
  tab = open_desk(small_desk())
  tab.resize(each(1440, 1024, 390), 900)
  click_in_place(tab, "#piece-1-0")
  before = tab.bounding_box(css(".is-held"))
  tab.hover(css("#start-39"))
  expect tab.is_visible("29 s") and tab.bounding_box(css(".is-held")) == before
}

test "the bar doesn't cover the shades of a break at the foot of the window" {
  tab = open_desk(small_desk())
  (width, height) = each((1200, 480), (390, 700))
  tab.resize(width, height)
  tab.click("Bob: Break, 10:15–10:30")
  expect not tab.bounding_box(css(".shades")).overlaps(tab.bounding_box(css(".hand-bar")))
}

test "a held break leaves the next agent and the periods at risk in view" {
  tab = open_tab("/")
  tab.resize(1440, 900)
  lunch = "Chloe Martin: Lunch, 11:30–12:15"
  before = tab.bounding_box(lunch)
  tab.click(lunch)
  expect tab.bounding_box(lunch) == before

  (shades, bar) = (tab.bounding_box(css(".shades")), tab.bounding_box(css(".hand-bar")))
  devs = tab.bounding_boxes(css(`.piece[aria-label^="Dev Patel"]`))
  for box in devs + [tab.bounding_box(css(".lane-name span", text: "Dev Patel"))] {
    expect box.y >= shades.y + shades.height and box.y + box.height <= bar.y
  }

  expect devs.size == 3 and not bar.overlaps(tab.bounding_box(css(".attention")))
  expect tab.is_visible("Minutes added")
}

test "each shade is under the slot in which the break would start" {
  tab = open_desk(small_desk())
  tab.click("Bob: Break, 10:15–10:30")
  expect (
    tab.bounding_box(css("#start-41")).x - tab.bounding_box("Bob: Break, 10:15–10:30").x
  ).abs() < 1.0
}

test "the start that the arrows reach is in view, on a board that's wider than the window" {
  tab = open_desk(rush_desk(short_rush, at(9)))
  tab.set_reduced_motion(true)
  tab.resize(640, 700)
  tab.press_in("Ann: Lunch, 09:00–10:00", "enter")
  for key in ["right", "left"] {
    for _ in 0..24 { tab.press(key) }
    (cell, names) =
      (tab.bounding_box(css(".is-aimed")), tab.bounding_box(css(".is-held .lane-name")))
    expect names.x + names.width <= cell.x + 1.0 and cell.x + cell.width <= 640.0
    expect not cell.overlaps(tab.bounding_box(css(".hand-bar")))
  }
}
