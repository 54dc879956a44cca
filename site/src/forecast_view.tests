// What's entered on the sheet of calls lands at the times that it was meant for.
import json
import test_tabs { BrowserTab, css, open_tab }
import ./clock { Time, at, slots_per_day }
import ./desk { Desk }
import ./fixtures { figures }

with test_tabs

fn open_ledger() -> BrowserTab {
  tab = open_tab("/")
  tab.click("Calls")
  tab
}

// Only the rows in view are drawn, so it goes there by the keys.
fn go_to_calls(tab: BrowserTab, time: Str) {
  tab.press_in(css("[role=grid]"), "ctrl+home")
  tab.press("right")
  for _ in 0..slots_per_day {
    if selected_times(tab) == [time] { return }
    tab.press("down")
  }

  panic("the sheet has no row for {time}")
}

fn selected_times(tab: BrowserTab) -> List<Text> {
  tab.texts(css("tr:has([aria-selected=true]) td[id]")).chunks(5).map(row => row[0])
}

fn type_down(tab: BrowserTab, digits: Str) {
  for digit in digits.words() {
    for key in [digit, "enter"] { tab.press(key) }
  }
}

fn saved_calls(tab: BrowserTab, from: Time, count: Size) -> Text {
  desk = json.decode<Desk>(tab.stored(:local, "desk") else "")
  desk.lines[0].calls[from..from + count].map(calls => calls_text(calls)).join(" ")
}

test "a column that's pasted over cleared cells goes where they were" {
  tab = open_ledger()
  tab.click("Fill from a total")
  tab.type("Calls in the day", "290")
  tab.type("Opens", "07:00")
  tab.click("Save")
  go_to_calls(tab, "07:00")
  for _ in 0..7 { tab.press("shift+down") }
  tab.press("delete")
  tab.paste(css("[role=grid]"), "1\n2\n3\n4\n5\n6\n7\n8")
  expect saved_calls(tab, at(7), 11) == "1 2 3 4 5 6 7 8 7.46 8.24 8.93"
}

test "typing 0 over the day's first calls goes on down their hour" {
  tab = open_ledger()
  tab.click("Show all 24 hours")
  go_to_calls(tab, "07:00")
  type_down(tab, "2")
  tab.click("Show all 24 hours")
  go_to_calls(tab, "07:00")
  type_down(tab, "0 1 1 2")
  expect saved_calls(tab, at(7), 8) == "0 1 1 2 3 4 4 5"

  go_to_calls(tab, "17:45")
  type_down(tab, "4 2 1")
  expect saved_calls(tab, at(17, minute: 45), 3) == "4 2 1" and figures(tab)[0] == "297"

  go_to_calls(tab, "18:00")
  type_down(tab, "0 0 0 0")
  expect saved_calls(tab, at(17, minute: 45), 1) == "4" and figures(tab)[0] == "294"
}

test "typing goes on past the last row" {
  tab = open_ledger()
  go_to_calls(tab, "17:45")
  type_down(tab, "4 2 1")
  expect saved_calls(tab, at(17, minute: 30), 5) == "3 4 2 1 0"
}
