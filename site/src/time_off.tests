// Time off, by the rule and then from the agent's form to the board, the suggestions and the cards.
import json
import test_tabs { BrowserTab, css, open_tab, role }
import ./clock { Span, Time, at }
import ./day_card { cautions, rows }
import ./desk { Desk }
import ./fixtures { give_time_off, morning, office_hours, small_desk, the_four }
import ./page_helpers { card_rows, figures, give_rest_of_day_off, on_the_phones, open_desk }
import ./shift { Break, Shift }
import ./suggest { suggest_breaks }

fn card(desk: Desk, agent: Size) -> Text { rows(desk, desk.agents[agent]).join(", ") }

// What becomes of Ann's lunch, which takes slots 48 to 51.
fn fate_of_lunch(now: Time?, from: Time, to: Time) -> Str {
  var desk = the_four()
  desk.set_now(now)
  give_time_off(edit desk, 0, from, to)
  shift = desk.agents[0].shift
  if shift.unplaced_count() == 1 { return "unplaced" }
  if shift.is_excused(shift.breaks[0]) { return "excused" }
  if shift.has_begun(shift.breaks[0], desk.time_now()) { "begun" } else { "ahead" }
}

test fate_of_lunch {
  none, 36, 48 => "ahead"
  none, 52, 68 => "ahead"
  none, 48, 52 => "excused"
  60, 40, 56   => "excused"
  none, 49, 68 => "unplaced"
  48, 49, 68   => "unplaced"
  49, 49, 68   => "begun"
  49, 51, 68   => "begun"
  60, 49, 50   => "begun"
  60, 48, 51   => "unplaced"
  60, 36, 49   => "unplaced"
}

test "time off in the middle of a lunch that has begun leaves both ends on the card" {
  var desk = the_four()
  desk.set_now(at(13))
  give_time_off(edit desk, 0, 49, 50)
  expect card(desk, 0)
    == "09:00–12:00 Mail calls, 12:00–12:15 Lunch, 12:15–12:30 Off, 12:30–13:00 Lunch, 13:00–17:00 Mail calls"
}

test "a lunch that was cut short is unplaced if Now goes back to its start, and not until then" {
  var desk = the_four()
  desk.set_now(50)
  give_time_off(edit desk, 0, 50, 68)
  desk.set_now(49)
  expect desk.unplaced_count() == 0
  desk.set_now(each(some(48), none))
  expect desk.unplaced_count() == 1
}

test "only someone who is off for their whole shift has nothing to place" {
  var desk = small_desk()
  desk.rules.longest_stretch = 1
  give_time_off(edit desk, 2, morning.from + 1, morning.to)
  expect desk.unplaced_count() == 1 and cautions(desk, desk.agents[2]).size == 1
  give_time_off(edit desk, 2, morning.from, morning.to)
  expect desk.unplaced_count() == 0 and cautions(desk, desk.agents[2]).is_empty()
  expect card(desk, 2) == "09:00–12:00 Off" and suggest_breaks(desk).agents[2] == desk.agents[2]
}

test "a file whose time off breaks a rule isn't a plan" {
  var desk = the_four()
  desk.set_now(49)
  give_time_off(edit desk, 0, 49, 68)
  saved = json.encode(desk)
  expect json.try_decode<Desk>(saved) == desk
  (good, bad) = each((`"from":49,"to":68`, `"from":49,"to":69`), (`"now":49`, `"now":48`))
  expect json.try_decode<Desk>(saved.replace(good, bad)) is none
}

fn enter_time_off(tab: BrowserTab, name: Str, from: Str, to: Str) {
  for target in [name, "Add time off"] { tab.click(target) }
  expect tab.is_focused("Start of time off")
  tab.type("Start of time off", from)
  tab.type("End of time off", to)
  tab.click("Save")
}

fn clear_time_off(tab: BrowserTab, name: Str) {
  for target in [name, "Clear the time off", "Save"] { tab.click(target) }
}

test "when Ann goes home during her lunch, one move mends the afternoon" with test_tabs {
  tab = open_desk(the_four())
  tab.type("Now", "12:15")
  give_rest_of_day_off(tab, "Ann")
  expect card_rows(tab, "Ann") == ["09:00–12:00 Mail calls", "12:00–12:15 Lunch", "12:15–17:00 Off"]
  expect figures(tab) == ["34 s", "2 min 30 s", "0", "4"]
  expect tab.texts(css(".risk .plain")) == ["13:00–14:00 Mail"]
  tab.click("Suggest breaks")
  expect tab.texts(css(".changes li")) == ["Cy: Lunch, 13:00 → 14:00"]
  expect figures(tab) == ["6 s", "9 s", "0", "0"]
  expect tab.is_visible("Every line meets its target from 12:15.")
  expect not tab.screen().contains("all day")
}

test "the Board and Team show time off, under the slots that it takes" with test_tabs {
  tab = open_desk(the_four())
  enter_time_off(tab, "Cy", "15:00", "16:00")
  expect tab.texts(css(".track .time-off")) == ["Off"]
  (off, first) = (tab.bounding_box(css(".track .time-off")), tab.bounding_box(css("#wait-7-60")))
  expect (off.x - first.x).abs() < 1.0 and (off.width - 4.0 * first.width).abs() < 1.0
  tab.click("Team")
  expect tab.texts(css("tbody td")).chunks(6).map(row => row[2])[1..3]
    == ["09:00–17:00", "09:00–17:00, Off 15:00–16:00"]
}

test "the sample needs no move when Amara goes home at noon" with test_tabs {
  set_time_limit(120s)
  tab = open_tab("/")
  tab.click("Suggest breaks")
  expect tab.is_visible("Moved 42 breaks. Undo brings back your plan.")
  tab.type("Now", "12:00")
  give_rest_of_day_off(tab, "Amara Okafor")
  rows = card_rows(tab, "Amara Okafor")
  expect rows[rows.size - 2..] == ["11:15–12:00 Lunch", "12:00–16:00 Off"]
  expect tab.count(css(".left-out, .tray")) == 0
    and figures(tab) == ["25 s", "3 min 11 s", "0", "3"]
  tab.click("Suggest breaks")
  expect tab.is_visible("No better places were found.") and tab.count(css(".changes")) == 0
}

test "no start is offered before Now or across time off" with test_tabs {
  tab = open_desk(the_four())
  tab.type("Now", "12:30")
  enter_time_off(tab, "Cy", "15:00", "16:00")
  tab.click("Cy: Lunch, 13:00–14:00")
  expect tab.texts(css(".shade")) == ["5.0", "2.8", "0.6", "0.5", "0.3", "0.2", "0.1", "0.1"]
  for start in [50, 51, 52, 53, 54, 55, 56, 64] { expect tab.is_visible(css("#start-{start}")) }
  expect tab.is_visible(css("#start-52.is-best")) and tab.is_visible("Best: 13:00")
}

test "time off that runs past the shift is refused, and changes nothing" with test_tabs {
  tab = open_desk(the_four())
  enter_time_off(tab, "Cy", "16:00", "17:15")
  expect tab.texts(role(:alert))
    == ["Time off has to end after it starts, and be within the shift."]
  tab.click("Cancel")
  expect tab.is_disabled("Undo")
}

// Ann has a break at 10:30 too, and only comes in at 12:30.
fn open_late_arrival() -> BrowserTab {
  var desk = the_four()
  breaks =
    desk.agents[0].shift.breaks + [Break { kind: :coffee, length: 1, start: at(10, minute: 30) }]
  desk.set_shift(0, Shift.keeping_what_fits(office_hours, breaks))
  tab = open_desk(desk)
  tab.type("Now", "12:30")
  enter_time_off(tab, "Ann", "09:00", "12:30")
  tab
}

const excused = "Ann: Break, 10:30–10:45, excused"

test "a break inside time off is excused until that's cleared, and one across its end is unplaced"
    with test_tabs {
  tab = open_late_arrival()
  expect tab.is_visible(excused) and tab.is_visible("Ann: Lunch, 1 h, not placed")
  expect tab.is_visible("1 break isn't placed, so the figures leave it out.")
  tab.click("Suggest breaks")
  expect tab.texts(css(".changes li")) == ["Ann: Lunch, not placed → 14:00"]
  expect card_rows(tab, "Ann")
    == ["09:00–12:30 Off", "12:30–14:00 Mail calls", "14:00–15:00 Lunch", "15:00–17:00 Mail calls"]
  clear_time_off(tab, "Ann")
  expect card_rows(tab, "Ann")[1] == "10:30–10:45 Break"
}

test "an excused break has no star, but can be moved out by hand" with test_tabs {
  tab = open_late_arrival()
  tab.click(excused)
  expect tab.count(css(".shade")) == 18 and tab.count(css(".is-best, .hand-bar .primary")) == 0
  tab.click(css("#start-64"))
  expect card_rows(tab, "Ann")[2] == "16:00–16:15 Break"
}

test "someone who is off all day has no tray, even for a break that's unplaced afterwards"
    with test_tabs {
  tab = open_desk(the_four())
  give_rest_of_day_off(tab, "Ann")
  for target in ["Ann: Lunch, 12:00–13:00, excused", "Unplace"] { tab.click(target) }
  expect tab.count(css(".tray, .left-out, .unfinished")) == 0
  clear_time_off(tab, "Ann")
  expect tab.is_visible("Ann: Lunch, 1 h, not placed")
}

// How many are on each of the sample's lines at a time. Its board starts at 08:00.
fn sample_counts(tab: BrowserTab, time: Time) -> List<Int> {
  [1, 2, 3].map(line => on_the_phones(tab, line)[time - at(8)])
}

test "a loan is kept through time off, but doesn't count, and nobody is offered then"
    with test_tabs {
  set_time_limit(120s)
  tab = open_tab("/")
  row = tab.texts(css(".risk .plain"))
    .find_where(it => it.starts_with("12:30") and it.ends_with("Ledger"))
  tab.click(css(".risk:nth-child({(row else -1) + 1}) .link"))
  expect tab.count(css(`#line-3 .on-loan[data-tip^="On Ledger, 12:30"]`)) == 1
  (lent, lent_card) = (sample_counts(tab, at(12, minute: 30)), card_rows(tab, "Priya Nair"))
  expect (lent[0], lent[2]) == (5, 3)

  give_rest_of_day_off(tab, "Priya Nair")
  expect card_rows(tab, "Priya Nair") == ["08:00–16:00 Off"]
  expect sample_counts(tab, at(12, minute: 30)) == [4, lent[1], 3]
  expect not tab.has_text(css(".attention"), "Priya")
  expect figures(tab) == ["Overloaded", "Overloaded", "7", "22"]

  clear_time_off(tab, "Priya Nair")
  expect card_rows(tab, "Priya Nair") == lent_card and figures(tab)[2..] == ["7", "10"]
}

test "setting Now back says so if it unplaces a break" with test_tabs {
  tab = open_desk(the_four())
  tab.type("Now", "12:15")
  give_rest_of_day_off(tab, "Ann")
  tab.type("Now", "12:00")
  expect tab.is_visible("Unplaced 1 break that would run into time off.")
  tab.click("Undo")
  expect tab.is_disabled("Ann: Lunch, 12:00–13:00")
}

test "someone who has gone home is still due a break that isn't placed, until it's removed"
    with test_tabs {
  var desk = small_desk()
  desk.set_now(at(11))
  tab = open_desk(desk)
  give_rest_of_day_off(tab, "Cy")
  expect tab.is_visible("1 break isn't placed, so the figures leave it out.")
  expect tab.texts(css(".unfinished > *")) == ["Cy", "1 break to place"]
  for target in ["Cy", "Remove break 1", "Save"] { tab.click(target) }
  expect tab.count(css(".left-out, .unfinished")) == 0
}
