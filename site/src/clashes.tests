// Which breaks keep their places when a change makes them clash, by the rule and then in the
// agent's form.
import test_tabs { BrowserTab, css, open_tab }
import ./clock { Span, Time, at }
import ./fixtures { morning, morning_shift, small_desk }
import ./page_helpers { card_rows, figures, on_the_phones, open_desk, saved_desk }
import ./shift { Break, Kind, Shift }

const noon_lunch = Break { kind: :lunch, length: 4, start: at(12) }

test "a shorter shift keeps every break whole, and unplaces those that stick out" {
  coffee = Break { kind: :coffee, length: 1, start: at(10) }
  shift =
    Shift.keeping_what_fits(Span { from: at(9), to: at(12, minute: 30) }, [coffee, noon_lunch])
  expect shift.breaks == [coffee, Break { ..noon_lunch, start: none }]
  expect shift.unplaced_count() == 1
}

// Which stays, of a break at 12:15 and a lunch from 12:00 that runs over it. The break is first in
// the form.
fn survivor(now: Time, pinned: Kind?, time_off: Span?) -> Str {
  coffee = Break { kind: :coffee, length: 1, start: at(12, minute: 15) }
  breaks = [coffee, noon_lunch].map(item => Break { ..item, is_pinned: item.kind == pinned })

  shift =
    Shift.keeping_what_fits(Span { from: at(9), to: at(15) }, breaks, time_off: time_off, now: now)
  [kept] = shift.breaks.filter(item => item.start is not none) else return "not just one"
  kept.kind.label
}

test survivor {
  48, none, none                         => "Break"
  48, :lunch, none                       => "Lunch"
  49, none, none                         => "Lunch"
  49, :coffee, none                      => "Lunch"
  50, none, none                         => "Break"
  50, :lunch, none                       => "Lunch"
  50, :coffee, Span { from: 49, to: 60 } => "Lunch"
  49, none, Span { from: 48, to: 60 }    => "Break"
}

test "a break that the time off displaces doesn't crowd out another" {
  lunch = Break { kind: :lunch, length: 4, start: 40 }
  coffee = Break { kind: :coffee, length: 1, start: 43 }
  shift = Shift.keeping_what_fits(morning, [lunch, coffee], time_off: Span { from: 36, to: 41 })
  expect shift.breaks == [Break { ..lunch, start: none }, coffee]
}

test "a shorter shift unplaces the lunch that no longer fits, and says so" with test_tabs {
  tab = open_desk(small_desk())
  for target in ["Team", "Edit Ann"] { tab.click(target) }
  tab.type("Shift ends", "10:15")
  tab.click("Save")
  expect tab.is_visible("Ann has 1 break to place on the board.")
  tab.click("Board")
  expect tab.is_visible("Ann: Lunch, 30 min, not placed")
}

test "a longer lunch doesn't cost a pinned training its time" with test_tabs {
  lunch = Break { kind: :lunch, length: 2, start: at(10) }
  training = Break { kind: :training, length: 2, start: at(10, minute: 30), is_pinned: true }
  tab = open_desk(small_desk().with_shift(0, morning_shift([lunch, training])))
  for target in ["Team", "Edit Ann"] { tab.click(target) }
  tab.type("Length of break 1", "45 min")
  for target in ["Save", "Board"] { tab.click(target) }
  expect tab.is_visible("Ann: Training, 10:30–11:00, pinned")
  expect tab.is_visible("Ann: Lunch, 45 min, not placed")
}

fn lengthen(tab: BrowserTab, name: Str, item: Int, length: Str) {
  tab.click(name)
  tab.type("Length of break {item}", length)
  tab.click("Save")
}

test "a training that overruns keeps its place over the break that it runs into" with test_tabs {
  set_time_limit(120s)
  tab = open_tab("/")
  tab.type("Now", "14:30")
  lengthen(tab, "Elena Rossi", 4, "1 h 30 min")
  rows = card_rows(tab, "Elena Rossi")
  expect rows[rows.size - 3..]
    == ["12:45–14:00 Ledger calls", "14:00–15:30 Training", "15:30–17:00 Ledger calls"]
  expect tab.is_visible("Elena Rossi: Break, 15 min, not placed")
  expect on_the_phones(tab, 1)[at(14, minute: 30) - at(8)] == 6
}

test "until the day has started, the later of two that clash is unplaced" with test_tabs {
  tab = open_tab("/")
  lengthen(tab, "Elena Rossi", 4, "1 h 30 min")
  expect tab.is_visible("Elena Rossi: Training, 1 h 30 min, not placed")
  expect tab.is_visible("Elena Rossi: Break, 15:15–15:30")
}

fn elenas_breaks(tab: BrowserTab) -> List<Break> { saved_desk(tab).agents[4].shift.breaks }

test "a lunch that overruns keeps its place over a pinned training, and isn't given twice"
    with test_tabs {
  set_time_limit(120s)
  tab = open_tab("/")
  for target in ["Elena Rossi: Training, 14:00–15:00", css("#start-51")] { tab.click(target) }
  for target in ["Elena Rossi: Training, 12:45–13:45", "Pin"] { tab.click(target) }
  tab.type("Now", "12:30")
  before = elenas_breaks(tab)
  expect before[1].length == 3 and before[3].pinned_start() == at(12, minute: 45)

  lengthen(tab, "Elena Rossi", 2, "1 h")
  expect tab.is_visible("Elena Rossi: Lunch, 12:00–13:00")
  expect elenas_breaks(tab)[3] == Break { kind: :training, length: 4 }
  tab.click("Suggest breaks")
  expect card_rows(tab, "Elena Rossi").filter(row => row.ends_with("Lunch"))
    == ["12:00–13:00 Lunch"]
  for _ in 0..2 { tab.click("Undo") }
  expect elenas_breaks(tab) == before
}

test "a training that has begun is unplaced if it's lengthened past the end of the shift"
    with test_tabs {
  set_time_limit(120s)
  tab = open_tab("/")
  tab.type("Now", "16:30")
  lengthen(tab, "Rosa Mendez", 4, "1 h 30 min")
  expect tab.is_visible("Rosa Mendez: Training, 1 h 30 min, not placed")
  expect card_rows(tab, "Rosa Mendez").last() == "15:30–17:00 Backup calls"
  expect figures(tab) == ["36 s", "3 min 11 s", "0", "3"]
}

test "that training stays if the same form lengthens the shift too" with test_tabs {
  set_time_limit(120s)
  tab = open_tab("/")
  tab.type("Now", "16:30")
  tab.click("Rosa Mendez")
  tab.type("Length of break 4", "1 h 30 min")
  tab.type("Shift ends", "17:30")
  tab.click("Save")
  expect card_rows(tab, "Rosa Mendez").last() == "16:00–17:30 Training"
  expect figures(tab) == ["44 s", "3 min 11 s", "0", "4"]
}
