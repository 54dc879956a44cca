import json
import ./clock { Span, Time, at }
import ./day_card { cautions, rows }
import ./desk { Desk }
import ./fixtures { give_time_off, morning, small_desk, the_four }
import ./shift { Break, Shift }
import ./suggest { suggest_breaks }

fn card(desk: Desk, agent: Size) -> Text { rows(desk, desk.agents[agent]).join(", ") }

// What becomes of Ann's lunch, which takes slots 48 to 51.
fn fate_of_lunch(now: Time?, from: Time, to: Time) -> Str {
  var desk = the_four()
  desk.set_now(now)
  give_time_off(edit desk, 0, from, to)
  shift = desk.agents[0].shift
  if shift.unplaced_count() == 1 { return "unplaced" }
  if shift.is_excused(shift.breaks[0]) { return "excused" }
  if shift.has_begun(shift.breaks[0], desk.time_now()) { "begun" } else { "ahead" }
}

test fate_of_lunch {
  none, 36, 48 => "ahead"
  none, 52, 68 => "ahead"
  none, 48, 52 => "excused"
  60, 40, 56   => "excused"
  none, 49, 68 => "unplaced"
  48, 49, 68   => "unplaced"
  49, 49, 68   => "begun"
  49, 51, 68   => "begun"
  60, 49, 50   => "begun"
  60, 48, 51   => "unplaced"
  60, 36, 49   => "unplaced"
}

test "time off in the middle of a lunch that has begun leaves both ends on the card" {
  var desk = the_four()
  desk.set_now(at(13))
  give_time_off(edit desk, 0, 49, 50)
  expect card(desk, 0)
    == "09:00–12:00 Mail calls, 12:00–12:15 Lunch, 12:15–12:30 Off, 12:30–13:00 Lunch, 13:00–17:00 Mail calls"
}

test "a lunch that was cut short is unplaced if Now goes back to its start, and not until then" {
  var desk = the_four()
  desk.set_now(50)
  give_time_off(edit desk, 0, 50, 68)
  desk.set_now(49)
  expect desk.unplaced_count() == 0
  desk.set_now(each(some(48), none))
  expect desk.unplaced_count() == 1
}

test "only someone who is off for their whole shift has nothing to place" {
  var desk = small_desk()
  desk.rules.longest_stretch = 1
  give_time_off(edit desk, 2, morning.from + 1, morning.to)
  expect desk.unplaced_count() == 1 and cautions(desk, desk.agents[2]).size == 1
  give_time_off(edit desk, 2, morning.from, morning.to)
  expect desk.unplaced_count() == 0 and cautions(desk, desk.agents[2]).is_empty()
  expect card(desk, 2) == "09:00–12:00 Off" and suggest_breaks(desk).agents[2] == desk.agents[2]
}

test "a file whose time off breaks a rule isn't a plan" {
  var desk = the_four()
  desk.set_now(49)
  give_time_off(edit desk, 0, 49, 68)
  saved = json.encode(desk)
  expect json.try_decode<Desk>(saved) == desk
  (good, bad) = each((`"from":49,"to":68`, `"from":49,"to":69`), (`"now":49`, `"now":48`))
  expect json.try_decode<Desk>(saved.replace(good, bad)) is none
}
