// Fractions of a call, from the sheet that they're entered in to the figures that count them.
import test_tabs { BrowserTab, css, open_tab }
import ./clock { at }
import ./erlang { Calls, Volume }
import ./fixtures { mail, office_desk, set_calls }
import ./page_helpers { figures, open_desk, open_file, paste_calls, sheet_column }
import ./shift { Break }

with test_tabs

fn lone_agents_wait(typed: Str, volume: Volume) -> (Text, Int) {
  var desk = office_desk([[]], _ => 0)
  desk.volume = volume
  tab = open_desk(desk)
  paste_calls(tab, typed)
  wait = sheet_column(tab, 4)[0]
  tab.click("Board")
  (wait, tab.count(css(".risk")))
}

test lone_agents_wait {
  "0.5", 100  => ("1 min", 0)
  "0.51", 100 => ("1 min 2 s", 1)
  "2.99", 100 => ("1495 min", 1)
  "3", 100    => ("Overloaded", 1)
  "1.99", 150 => ("995 min", 1)
  "2", 150    => ("Overloaded", 1)
}

test "a hundredth of a call that nobody is in for is an overload" {
  var desk = office_desk([[]], _ => 0)
  set_calls(edit desk, mail, at(17), 0.01)
  tab = open_desk(desk)
  expect tab.texts(css(".risk > *")) == ["17:00–17:15 Mail", "Overloaded · 1 agent short"]
  expect tab.name_of(css(".column.is-overloaded"))
    == "17:00: Overloaded. 0.01 calls forecast, 0 on the phones, 1 needed."
}

fn shows_the_averages(tab: BrowserTab) {
  tab.click("Calls")
  expect sheet_column(tab, 1)[..5] == ["0.4", "2.5", "0.34", "0.01", "0"]
  expect sheet_column(tab, 4)[..5] == ["2 s", "1 min 4 s", "1 s", "1 s", "No calls"]
  expect figures(tab)[0] == "3.25" and tab.is_visible("Up to 2.5 calls in a quarter hour")
  tab.click("Board")
  expect figures(tab) == ["49 s", "1 min 4 s", "0", "1"]
  expect tab.texts(css(".line small")) == ["3.25 calls of 5 min · target 1 min"]
}

test "pasted averages are rounded up, and last through a reload and a file" {
  tab = open_desk(office_desk([[], []], _ => 0))
  paste_calls(tab, "0.4\n2.5\n0.333333\n0.001")
  shows_the_averages(tab)
  tab.reload()
  shows_the_averages(tab)
  for target in ["Plan", "Save to a file"] { tab.click(target) }
  fresh = open_tab("/", browser: "fresh")
  open_file(fresh, tab.downloads()[0].text())
  shows_the_averages(fresh)
}

test "a paste with one bad number changes nothing" {
  tab = open_desk(office_desk([[], []], _ => 0))
  paste_calls(tab, "0.4\n{each("-0.5", "9999.01", "1e2")}")
  expect figures(tab)[0] == "0" and tab.is_disabled("Undo")
  expect tab.screen().contains("In 09:15, Calls: must be a number from 0 to 9999")
}

test "a fraction can be typed, and a blank in a paste has no calls" {
  tab = open_desk(office_desk([[], []], _ => 1))
  paste_calls(tab, "2\n\n \n3")
  for key in ["ctrl+home", "right", "0", ".", "2", "5", "enter"] { tab.press(key) }
  expect sheet_column(tab, 1)[..5] == ["0.25", "0", "0", "3", "1"]
}

test "the minutes that a start adds count fractions of a caller" {
  (volume, minutes) = each((100, "2.0"), (150, "4.8"))
  var desk = office_desk([[], [Break { kind: :lunch, length: 4 }]], _ => 0.5)
  desk.volume = volume
  tab = open_desk(desk)
  tab.click("Bob: Lunch, 1 h, not placed")
  expect tab.texts(css(".shade")) == List.filled(29, Text(minutes))
}
