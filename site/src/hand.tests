import json
import test_tabs { BrowserTab, css, open_tab }
import ./clock { at }
import ./fixtures { mail, office_desk, rush_desk, set_calls, short_rush, small_desk, the_four }
import ./line { Line }
import ./page_helpers { figures, open_desk, staffing }
import ./shift { Break }

with test_tabs

const bobs_break = "Bob: Break, 10:15–10:30"

fn words(tab: BrowserTab) -> List<Text> { tab.texts(css(".hand-words > *")) }

test "picking up a break shades every start by the waiting that it adds" {
  var quieter = small_desk()
  set_calls(edit quieter, mail, 44, 1)
  tab = open_desk(quieter)
  tab.click(bobs_break)
  expect tab.texts(css(".shade")).join(" ") == "4.4 4.4 4.4 4.4 ! ! 4.4 4.4 0.2 4.4 4.4 4.4"
  expect tab.texts(css(".shade-0.is-best")) == ["0.2"]
  expect tab.count(css(".shade.is-awkward")) == 4
  expect tab.count(css(".shade-4")) == 9 and tab.count(css(".shade.shade-overloaded")) == 2
  expect words(tab) == ["Bob, break at 10:15–10:30", "The line would be overloaded."]
  tab.click("Best: 11:00")
  expect staffing(tab, mail) == "333322332333"
}

test "pointing at a start previews it, and a click saves it" {
  tab = open_desk(small_desk())
  tab.click(bobs_break)
  tab.hover(css("#start-44"))
  expect words(tab)[1] == "Adds 4.4 min of waiting in all. The average wait peaks at 1 min 40 s."
  expect figures(tab) == ["29 s", "1 min 40 s", "0", "3"]
  tab.hover(css("h1"))
  expect staffing(tab, mail) == "333321333333"
  tab.click(css("#start-45"))
  expect tab.count(css(".shade")) == 0
  tab.reload()
  expect staffing(tab, mail) == "333322333233"
}

test "the arrows move a break, Enter keeps it and Escape doesn't" {
  tab = open_desk(small_desk())
  tab.press_in(bobs_break, "enter")
  for key in ["right", "right", "escape"] { tab.press(key) }
  expect staffing(tab, mail) == "333321333333"
  for key in ["enter", "left", "left", "left", "right", "enter"] { tab.press(key) }
  expect tab.is_focused("Bob: Break, 09:45–10:00") and tab.count(css(".shade")) == 0
}

test "training is placed from the tray, pinned, and taken off again" {
  tab = open_desk(small_desk())
  tab.click("Cy: Training, 30 min, not placed")
  for key in ["right", "enter"] { tab.press(key) }
  expect staffing(tab, mail) == "223321333333"
  tab.click("Cy: Training, 09:00–09:30")
  tab.click("Pin")
  tab.click("Cy: Training, 09:00–09:30, pinned")
  tab.click("Unplace")
  expect tab.is_focused("Cy: Training, 30 min, not placed")
}

test "starts that leave too long a stretch are struck out, and never the best" {
  var strict = small_desk()
  strict.rules.longest_stretch = 6
  tab = open_desk(strict)
  tab.click(bobs_break)
  expect tab.texts(css(".shade:not(.is-tiring)")) == ["!", "4.4"]
  expect tab.is_visible("Best: 10:30")
  tab.hover(css("#start-36"))
  expect words(tab)[2] == "Leaves 2 h 45 min of work without a rest."
}

test "a change in another tab lets go of the break" {
  tab = open_desk(small_desk())
  tab.click(bobs_break)
  var changed = small_desk()
  changed.remove_agent(11)
  tab.store(:local, "desk", json.encode(changed))
  expect tab.count(css(".shade")) == 0 and words(tab).is_empty()
}

test "the star doesn't overload a line to space a lunch better" {
  tab = open_desk(rush_desk(short_rush, at(11)))
  tab.click("Ann: Lunch, 11:00–12:00")
  expect tab.texts(css(".hand-bar .primary")) == ["Best: 11:00"]
}

test "the minutes that a start adds count the extra callers of a busier day" {
  var desk = small_desk()
  desk.volume = 150
  desk.put_line(Line { ..desk.lines[0], call_seconds: 200 })
  tab = open_desk(desk)
  tab.click(bobs_break)

  // 4.5 callers bring one erlang, and each waits 66.667 s in place of 9.091 s.
  expect tab.texts(css("#start-44")) == ["4.4"]
}

test "a break that has begun can't be picked up" {
  tab = open_tab("/")
  tab.type("Now", "12:15")
  expect tab.is_disabled("Amara Okafor: Lunch, 12:00–12:45")
  expect not tab.is_disabled("Amara Okafor: Break, 14:15–14:30")
}

test "a break that starts at Now can be picked up, and is offered no earlier start" {
  tab = open_desk(the_four())
  lunch = "Cy: Lunch, 13:00–14:00"
  tab.type("Now", "13:00")
  tab.click(lunch)
  tab.press("left")
  expect words(tab)[0] == "Cy, lunch at 13:00–14:00" and tab.count(css(".shade")) == 13
  tab.type("Now", "13:15")
  expect tab.is_disabled(lunch) and tab.count(css(".shade")) == 0
}

test "a break that there's no time left for says so" {
  tab = open_desk(small_desk())
  tab.type("Now", "11:45")
  tab.click("Cy: Training, 30 min, not placed")
  expect words(tab)[1] == "There's no gap in this shift from 11:45 that's long enough."
}

test "the bar warns of a start that's badly spaced, or else of too long a stretch" {
  tab = open_tab("/")
  tab.click("Chloe Martin: Lunch, 11:30–12:15")
  tab.hover(css("#start-{at(11)}"))
  expect words(tab)[1..] == [
    "Adds 3.4 min of waiting in all. The average wait peaks at 16 s.",
    "Leaves a rest close to another, or to an end of the shift.",
  ]
  tab.hover(css("#start-{at(10, minute: 15)}"))
  expect words(tab)[1].starts_with("Adds 1.4 min of waiting in all.")
  expect words(tab)[2..] == ["Leaves 3 h 15 min of work without a rest."]
}

test "a name on the Board lets go of a held break, and opens the agent as they're saved" {
  tab = open_desk(small_desk())
  tab.click("Bob: Break, 10:15–10:30")
  tab.press("right")
  tab.press_in("Bob", "enter")
  tab.click("Save")
  expect tab.count(css(".shade")) == 0 and tab.is_disabled("Undo")
}

test "the minutes that a start adds count fractions of a caller" {
  (volume, minutes) = each((100, "2.0"), (150, "4.8"))
  var desk = office_desk([[], [Break { kind: :lunch, length: 4 }]], _ => 0.5)
  desk.volume = volume
  tab = open_desk(desk)
  tab.click("Bob: Lunch, 1 h, not placed")
  expect tab.texts(css(".shade")) == List.filled(29, Text(minutes))
}
