import test_tabs { BrowserTab, css, open_tab }
import ./fixtures { small_desk }
import ./page_helpers { card_rows, open_desk }

with test_tabs

test "a card lists the agent's whole day, with any time on another line" {
  tab = open_desk(small_desk())
  tab.click(css(".risk.is-overloaded button", text: "Borrow Di"))
  expect card_rows(tab, "Ann")
    == ["09:00–10:00 Mail calls", "10:00–10:30 Lunch", "10:30–12:00 Mail calls"]
  expect card_rows(tab, "Di")
    == ["09:00–10:15 Maps calls", "10:15–10:30 Mail calls", "10:30–12:00 Maps calls"]
}

test "a card says what hasn't been placed, and so does its copy" {
  tab = open_desk(small_desk())
  tab.click("Day cards")
  expect tab.texts(css(".day-card p")) == ["Training (30 min) has no time yet."]
  tab.click("Copy Cy's card")
  expect tab.copied()
    == "Cy, 09:00–12:00\n09:00–12:00 Mail calls\nTraining (30 min) has no time yet."
}

test "a card flags a stretch that's too long, and so does its copy" {
  var strict = small_desk()
  strict.rules.longest_stretch = 5
  tab = open_desk(strict)
  tab.click("Day cards")
  expect tab.texts(css("[aria-label=Ann] p")) == ["10:30–12:00 is too long without a rest."]
  tab.click("Copy Ann's card")
  expect (tab.copied() else "").lines().last() == "10:30–12:00 is too long without a rest."
}

test "a search narrows what's printed" {
  tab = open_desk(small_desk())
  tab.click("Day cards")
  tab.type("Find an agent", "zed")
  expect tab.is_visible("Nobody has that name.") and tab.is_disabled("Print 0 cards")
  tab.type("Find an agent", "bo")
  expect tab.is_visible("Print 1 card")
  tab.set_printing(true)
  expect tab.texts(css(".day-card h3")) == ["Bob"] and not tab.is_visible("Print 1 card")
}

test "with a single card, the page's color reaches the foot of the window, and no further" {
  tab = open_desk(small_desk())
  tab.resize(1440, 900)
  tab.click("Day cards")
  tab.type("Find an agent", "bo")
  body = tab.bounding_box(css("body"))
  expect tab.count(css(".day-card")) == 1 and (body.y, body.height) == (0.0, 900.0)
}

test "leaving the board puts a held break back" {
  tab = open_desk(small_desk())
  tab.click("Bob: Break, 10:15–10:30")
  tab.press("right")
  expect card_rows(tab, "Bob")[1] == "10:15–10:30 Break"
  expect tab.count(css(".shade")) == 0
}

test "a card's ribbon is in proportion to the day" {
  tab = open_desk(small_desk())
  tab.click("Day cards")
  parts = tab.bounding_boxes(css("[aria-label=Ann] .ribbon span"))
  expect parts.map(part => (part.width / parts[1].width).to_fixed(1)) == ["2.0", "1.0", "3.0"]
}

fn hand_out_and_move_bobs_break() -> BrowserTab {
  tab = open_desk(small_desk())
  for target in ["Day cards", "Mark as handed out", "Board", "Bob: Break, 10:15–10:30"] {
    tab.click(target)
  }

  for target in [css("#start-44"), "Day cards"] { tab.click(target) }
  tab
}

test "a changed card says so, in its copy and on paper too" {
  tab = hand_out_and_move_bobs_break()
  expect tab.texts(css(".day-card:has(.changed) h3")) == ["Bob"]
  tab.click("Copy Ann's card")
  expect (tab.copied() else "").lines()[..2] == ["Ann, 09:00–12:00", "09:00–10:00 Mail calls"]
  tab.click("Copy Bob's card")
  expect (tab.copied() else "").lines()[..3]
    == ["Bob, 09:00–12:00", "Changed", "09:00–11:00 Mail calls"]
  tab.click("Only changed")
  tab.set_printing(true)
  expect tab.texts(css(".day-card h3")) == ["Bob"] and tab.is_visible("Changed")
}

test "handing the cards out again clears every mark, as one step of Undo" {
  tab = hand_out_and_move_bobs_break()
  for target in ["Only changed", "Mark as handed out"] { tab.click(target) }
  expect tab.is_visible("None of these cards has changed since it was handed out.")
  expect tab.is_disabled("Print 0 cards")
  tab.click("Undo")
  expect tab.texts(css(".day-card h3")) == ["Bob"]
}

test "Only changed says why it shows nothing before the cards are handed out" {
  tab = open_tab("/")
  for target in ["Day cards", "Only changed"] { tab.click(target) }
  expect tab.texts(css(".empty, .day-card"))
    == ["No card counts as changed until you've marked them as handed out."]
}
