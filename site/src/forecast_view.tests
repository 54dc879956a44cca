// The sheet of calls and its chart. What's entered is read as it was meant, and lands at the times
// that it was meant for.
import random
import test_tabs { BrowserTab, css, open_tab }
import ./clock { Time, at, slots_per_day }
import ./erlang { CallCount, Volume }
import ./fixtures { mail, office_desk, set_calls, small_desk }
import ./page_helpers {
  figures, go_to_calls, open_desk, open_file, paste_calls, saved_desk, sheet_cells, sheet_column,
}

with test_tabs

// Only the rows in view are drawn, so the window is tall enough for all of them.
fn show_sheet(tab: BrowserTab) {
  tab.resize(1280, 4000)
  tab.click("Calls")
}

fn open_ledger() -> BrowserTab {
  tab = open_tab("/")
  show_sheet(tab)
  tab
}

fn selected_times(tab: BrowserTab) -> List<Text> {
  tab.texts(css("tr:has([aria-selected=true]) td[id]")).chunks(5).map(row => row[0])
}

fn type_down(tab: BrowserTab, digits: Str) {
  for digit in digits.words() {
    for key in [digit, "enter"] { tab.press(key) }
  }
}

fn saved_forecast(tab: BrowserTab) -> List<Calls> { saved_desk(tab).lines[0].calls }

fn saved_calls(tab: BrowserTab, from: Time, count: Size) -> Text {
  saved_forecast(tab)[from..from + count].map(calls => calls_text(calls)).join(" ")
}

test "calls can be typed, pasted and cleared, and the waits follow" {
  tab = open_desk(small_desk())
  tab.click("Calls")
  tab.click("Maps")
  go_to_calls(tab, "09:00")
  for key in ["3", "enter"] { tab.press(key) }
  expect sheet_cells(tab)[..5] == ["09:00", "3", "2", "2", "1 min 40 s"]
  tab.paste(css("[role=grid]"), "6\n0\n")
  expect sheet_cells(tab)[5..15]
    == ["09:15", "6", "2", "3", "Overloaded", "09:30", "0", "2", "0", "No calls"]
  tab.paste(css("[role=grid]"), "4\n-1")
  expect figures(tab) == ["18", "5 min", "3 min"]
  tab.press("delete")
  expect figures(tab)[0] == "12"
  tab.click("Mail")
  expect figures(tab) == ["36", "5 min", "1 min"]
}

test "calls can be forecast for hours when nobody is in" {
  tab = open_desk(small_desk())
  tab.click("Calls")
  tab.click("Show all 24 hours")
  go_to_calls(tab, "00:15")
  for key in ["2", "enter"] { tab.press(key) }
  tab.click("Board")
  expect tab.texts(css(".risk.is-overloaded .plain"))[0] == "00:15–00:30 Mail"
}

fn lone_agents_wait(typed: Str, volume: Volume) -> (Text, Int) {
  var desk = office_desk([[]], _ => 0)
  desk.volume = volume
  tab = open_desk(desk)
  paste_calls(tab, typed)
  wait = sheet_column(tab, 4)[0]
  tab.click("Board")
  (wait, tab.count(css(".risk")))
}

test lone_agents_wait {
  "0.5", 100  => ("1 min", 0)
  "0.51", 100 => ("1 min 2 s", 1)
  "2.99", 100 => ("1495 min", 1)
  "3", 100    => ("Overloaded", 1)
  "1.99", 150 => ("995 min", 1)
  "2", 150    => ("Overloaded", 1)
}

fn shows_the_averages(tab: BrowserTab) {
  tab.click("Calls")
  expect sheet_column(tab, 1)[..5] == ["0.4", "2.5", "0.34", "0.01", "0"]
  expect sheet_column(tab, 4)[..5] == ["2 s", "1 min 4 s", "1 s", "1 s", "No calls"]
  expect figures(tab)[0] == "3.25" and tab.is_visible("Up to 2.5 calls in a quarter hour")
  tab.click("Board")
  expect figures(tab) == ["49 s", "1 min 4 s", "0", "1"]
  expect tab.texts(css(".line small")) == ["3.25 calls of 5 min · target 1 min"]
}

test "pasted averages are rounded up, and last through a reload and a file" {
  tab = open_desk(office_desk([[], []], _ => 0))
  paste_calls(tab, "0.4\n2.5\n0.333333\n0.001")
  shows_the_averages(tab)
  tab.reload()
  shows_the_averages(tab)
  for target in ["Plan", "Save to a file"] { tab.click(target) }
  fresh = open_tab("/", browser: "fresh")
  open_file(fresh, tab.downloads()[0].text())
  shows_the_averages(fresh)
}

test "a paste with one bad number changes nothing" {
  tab = open_desk(office_desk([[], []], _ => 0))
  paste_calls(tab, "0.4\n{each("-0.5", "9999.01", "1e2")}")
  expect figures(tab)[0] == "0" and tab.is_disabled("Undo")
  expect tab.screen().contains("In 09:15, Calls: must be a number from 0 to 9999")
}

test "a fraction can be typed, and a blank in a paste has no calls" {
  tab = open_desk(office_desk([[], []], _ => 1))
  paste_calls(tab, "2\n\n \n3")
  for key in ["ctrl+home", "right", "0", ".", "2", "5", "enter"] { tab.press(key) }
  expect sheet_column(tab, 1)[..5] == ["0.25", "0", "0", "3", "1"]
}

test "a column that's pasted over cleared cells goes where they were" {
  tab = open_ledger()
  tab.click("Fill from a total")
  tab.type("Calls in the day", "290")
  tab.type("Opens", "07:00")
  tab.click("Save")
  go_to_calls(tab, "07:00")
  for _ in 0..7 { tab.press("shift+down") }
  tab.press("delete")
  tab.paste(css("[role=grid]"), "1\n2\n3\n4\n5\n6\n7\n8")
  expect saved_calls(tab, at(7), 11) == "1 2 3 4 5 6 7 8 7.46 8.24 8.93"
}

test "typing 0 over the day's first calls goes on down their hour" {
  tab = open_ledger()
  tab.click("Show all 24 hours")
  go_to_calls(tab, "07:00")
  type_down(tab, "2")
  tab.click("Show all 24 hours")
  go_to_calls(tab, "07:00")
  type_down(tab, "0 1 1 2")
  expect saved_calls(tab, at(7), 8) == "0 1 1 2 3 4 4 5"

  go_to_calls(tab, "17:45")
  type_down(tab, "4 2 1")
  expect saved_calls(tab, at(17, minute: 45), 3) == "4 2 1" and figures(tab)[0] == "297"

  go_to_calls(tab, "18:00")
  type_down(tab, "0 0 0 0")
  expect saved_calls(tab, at(17, minute: 45), 1) == "4" and figures(tab)[0] == "294"
}

test "typing goes on past the last row" {
  tab = open_ledger()
  go_to_calls(tab, "17:45")
  type_down(tab, "4 2 1")
  expect saved_calls(tab, at(17, minute: 30), 5) == "3 4 2 1 0"
}

type Step = move(key: Text) | enter(calls: Int) | paste(column: List<Int>) | clear | undo | redo

// Half of the numbers are 0, so that hours often lose their last calls.
fn drawn_steps(seed: u32) -> List<Step> {
  var dice = random.new(seed), steps = List<Step>()
  for _ in 0..30 {
    numbers = List.filled_by(2 + dice.below(4), _ => dice.below(2) * (1 + dice.below(9)))
    steps.push(match dice.below(11) {
      0 | 1 => :move("up")
      2 => :move("shift+up")
      3 => :move("shift+down")
      4..=6 => :enter(numbers[0])
      7 => :paste(numbers)
      8 => :clear
      9 => :undo
      else => :redo
    })
  }

  steps
}

fn slot_of(time: Str) -> Time {
  at(
    time[..2].to_int() else panic("it's a time"),
    minute: time[3..].to_int() else panic("it's a time"),
  )
}

fn selected_slots(tab: BrowserTab) -> List<Time> { selected_times(tab).map(time => slot_of(time)) }

// Takes a step, and expects it to touch just the times that the sheet showed as selected.
fn take_step(tab: BrowserTab, step: Step) {
  var calls = saved_forecast(tab), selected = selected_slots(tab)
  match step {
    :move(key) => return tab.press(key)
    :enter(number) => {
      tab.press("{number}")
      slot = slot_of(tab.texts(css("tr:has(input) td[id]"))[0])
      expect selected.has(slot)
      tab.press("enter")
      calls[slot] = CallCount(number)
      selected = [min(slot + 1, slots_per_day - 1)]
    }
    :paste(column) => {
      last_row = slot_of(sheet_column(tab, 0).last() else panic("the sheet has rows"))
      tab.paste(css("[role=grid]"), column.map(number => "{number}").join("\n"))
      if selected[0] + column.size - 1 <= last_row {
        for i, number in column { calls[selected[0] + i] = CallCount(number) }
      }
    }
    :clear => {
      tab.press("delete")
      for slot in selected { calls[slot] = 0 }
    }
    :undo | :redo => {
      tab.press(if step is :undo { "ctrl+z" } else { "ctrl+shift+z" })
      calls = saved_forecast(tab)
    }
  }

  expect saved_forecast(tab) == calls and selected_slots(tab) == selected
}

test "whatever is entered or undone, the selection keeps its times, and only they change" {
  set_time_limit(180s)

  // A lone quarter hour's calls are all that puts its hour on the sheet.
  lone = each(at(7, minute: 15), at(17, minute: 45), at(23, minute: 15))
  var desk = office_desk([[]], _ => 1)
  set_calls(edit desk, mail, lone, 5)
  tab = open_desk(desk)
  show_sheet(tab)
  go_to_calls(tab, time_label(lone))
  for step in drawn_steps(u32(lone * 10 + each(0..3))) { take_step(tab, step) }
}

// The sheet is opened afresh after its only calls before 08:00 were cleared.
fn open_after_clearing_early_calls() -> BrowserTab {
  tab = open_ledger()
  tab.click("Show all 24 hours")
  go_to_calls(tab, "00:15")
  for key in ["2", "enter", "up", "delete"] { tab.press(key) }
  for screen in ["Board", "Calls"] { tab.click(screen) }
  tab
}

test "a block keeps its times when Undo puts hours above it" {
  tab = open_after_clearing_early_calls()
  go_to_calls(tab, "08:15")
  for key in ["shift+down", "shift+down", "ctrl+z"] { tab.press(key) }
  expect sheet_column(tab, 0)[0] == "00:00" and selected_times(tab) == ["08:15", "08:30", "08:45"]
  tab.press("delete")
  expect saved_calls(tab, at(8), 5) == "3 0 0 0 5"
}

test "the cell that the sheet starts on keeps its time too" {
  tab = open_after_clearing_early_calls()
  tab.press_in(css("[role=grid]"), "ctrl+z")
  expect sheet_column(tab, 0)[0] == "00:00" and selected_times(tab) == ["08:00"]
}

test "an hour that Undo brought back stays through Redo" {
  tab = open_after_clearing_early_calls()
  tab.click("Undo")
  go_to_calls(tab, "00:30")
  tab.press("ctrl+shift+z")
  type_down(tab, "7")
  expect saved_calls(tab, 0, 4) == "0 0 7 0"
}

test "a paste that runs past the last row is refused whole" {
  tab = open_ledger()
  go_to_calls(tab, "17:30")
  tab.paste(css("[role=grid]"), "7\n8\n9")
  expect tab.is_disabled("Undo")
  tab.paste(css("[role=grid]"), "7\n8")
  expect saved_calls(tab, at(17, minute: 30), 3) == "7 8 0"
}

test "Enter goes on as far as 23:45, with each row in view" {
  tab = open_ledger()
  go_to_calls(tab, "17:45")
  tab.resize(1280, 600)
  type_down(tab, "0 ".repeat(24))
  expect selected_times(tab) == ["23:45"]
  type_down(tab, "6")
  expect selected_times(tab) == ["23:45"] and saved_calls(tab, at(23, minute: 30), 2) == "0 6"
}

test "the switch takes empty hours away, and no selection slides from them" {
  (time, after) = each(("09:00", "09:00"), ("07:00", "08:00"))
  tab = open_ledger()
  tab.click("Show all 24 hours")
  go_to_calls(tab, time)
  tab.click("Show all 24 hours")
  expect sheet_column(tab, 0).size == 40 and selected_times(tab) == [after]
  expect tab.is_focused("Show all 24 hours")
  tab.paste(css("[role=grid]"), "9")
  expect figures(tab)[0] == if time == after { "294" } else { "290" }
}

test "a phone doesn't scroll to the sheet when a total gives it more hours" {
  tab = open_ledger()
  tab.resize(390, 700)
  tab.click("Fill from a total")
  tab.type("Opens", "02:00")
  chart = tab.bounding_box(css(".forecast"))
  tab.click("Save")
  expect sheet_column(tab, 0)[0] == "02:00" and tab.bounding_box(css(".forecast")) == chart
}

test "if the switch moves a block's rows, just its current cell stays selected" {
  tab = open_ledger()
  for _ in 0..2 {
    go_to_calls(tab, "09:00")
    for _ in 0..2 { tab.press("shift+down") }
    tab.click("Show all 24 hours")
    expect selected_times(tab) == ["09:30"]
  }
}

test "the forecast's bars are in proportion to its calls" {
  tab = open_desk(small_desk())
  tab.click("Calls")
  tab.set_reduced_motion(true)
  go_to_calls(tab, "09:15")
  for key in ["6", "enter"] { tab.press(key) }
  bars = tab.bounding_boxes(css(".forecast .bar"))
  expect (bars[1].height / bars[0].height - 2.0).abs() < 0.02
}
