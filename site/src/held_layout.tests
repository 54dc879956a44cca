// Whichever break is picked up, in whatever window, it stays under the pointer and hides nothing.
import test_tabs { BrowserTab, css, open_tab }
import ./fixtures { small_desk }
import ./page_helpers { open_desk }

with test_tabs

fn click_in_place(tab: BrowserTab, piece: Str) {
  tab.hover(css(piece))
  before = tab.bounding_box(css(piece))
  tab.click(css(piece))
  expect tab.bounding_box(css(piece)) == before

  (shades, bar) = (tab.bounding_box(css(".shades")), tab.bounding_box(css(".hand-bar")))
  expect not tab.bounding_boxes(css(".piece")).any(other => other.overlaps(shades))
  expect not bar.overlaps(before) and not bar.overlaps(shades)
  expect not bar.overlaps(tab.bounding_box(css(".attention")))
}

test "no break on the sample moves or hides anything, even if another was held" {
  set_time_limit(120s)
  tab = open_tab("/")
  (width, height) = each((1440, 900), (1920, 1080), (1100, 900))
  tab.resize(width, height)

  // Down the first line, on to the next near the foot of the window, and back up.
  for agent in [0, 2, 3, 8, 9, 1] { click_in_place(tab, "#piece-{agent}-1") }
}

test "a break in a tray stays put too, even as its starts are tried" {
  set_time_limit(120s)
  tab = open_desk(small_desk())
  (width, height) = each((1440, 900), (1200, 1000), (800, 700), (390, 900))
  tab.resize(width, height)
  for piece in ["#piece-1-0", "#unplaced-2-0"] { click_in_place(tab, piece) }

  before = tab.bounding_box(css("#unplaced-2-0"))
  tab.hover(css("#start-36"))
  expect tab.bounding_box(css("#unplaced-2-0")) == before
}

test "from the keyboard, the page scrolls to show the shades above the bar" {
  tab = open_desk(small_desk())
  (width, height) = each((1200, 480), (800, 600), (390, 700))
  tab.resize(width, height)
  tab.press_in("Cy: Training, 30 min, not placed", "enter")
  (shades, bar) = (tab.bounding_box(css(".shades")), tab.bounding_box(css(".hand-bar")))
  expect shades.y > 0.0 and shades.y + shades.height <= bar.y
}

test "the held row stays put when trying a start turns an overload into a wait" {
  tab = open_desk(small_desk())
  tab.resize(each(1440, 1024, 390), 900)
  click_in_place(tab, "#piece-1-0")
  before = tab.bounding_box(css(".is-held"))
  tab.hover(css("#start-39"))
  expect tab.is_visible("29 s") and tab.bounding_box(css(".is-held")) == before
}
