import test_tabs { BrowserTab, css, open_tab, wait }
import ./fixtures { mail, small_desk, the_four }
import ./page_helpers {
  card_rows, changed_cards, figures, give_rest_of_day_off, open_desk, open_file, staffing,
}

with test_tabs

// The lines on which the page says that callers may still be queuing.
fn queuing(tab: BrowserTab) -> List<Text> {
  warning = tab.texts(css(".queue")).join("")
  tab.texts(css(".line h2")).filter(name => warning.contains(name))
}

test "the sample's figures and periods cover Now onward, and an earlier overload still shows" {
  tab = open_tab("/")
  expect tab.count(css(".is-past, .queue")) == 0
  tab.type("Now", "12:15")
  expect figures(tab) == ["Overloaded", "Overloaded", "6", "7"] and tab.count(css(".risk")) == 12
  expect tab.texts(css("#wait-1-48.is-past.is-overloaded")) == ["!"]
  expect tab.name_of(css("#wait-1-48")).starts_with("12:00: Overloaded.")
  expect tab.count(css(".column.is-past")) == 3 * 17
  expect queuing(tab) == ["Ledger"]

  tab.type("Now", "16:30")
  expect figures(tab) == ["44 s", "3 min 11 s", "0", "4"] and tab.count(css(".risk")) == 3
  expect queuing(tab) == ["Ledger", "Payroll", "Backup"]

  tab.type("Now", "17:45")
  expect figures(tab) == ["1 min 7 s", "1 min 57 s", "0", "1"]
  expect tab.texts(css(".risk .plain")) == ["17:45–18:00 Payroll"] and tab.count(css(".queue")) == 0
}

test "the page says from when its figures run" {
  tab = open_desk(the_four())
  tab.type("Now", "12:15")
  expect figures(tab) == ["4 s", "9 s", "0", "0"]
  expect tab.texts(css(".line .badge")) == ["Average wait 4 s"]
  expect tab.has_text(css(".now-bar"), "cover only 12:15 onward")
  expect tab.has_text(css(".attention h2"), "Periods at risk from 12:15")
  expect tab.texts(css(".attention .hint")) == ["Every line meets its target from 12:15."]
}

test "a line's average leaves out an overload that's past" {
  tab = open_desk(small_desk())
  tab.type("Now", "10:30")
  expect tab.texts(css(".line .badge"))[0] == "Average wait 14 s"
  expect queuing(tab) == ["Mail"]
}

test "a period that's under way starts at Now, and so does its loan" {
  var desk = small_desk()
  desk.remove_agent(12)
  tab = open_desk(desk)
  tab.type("Now", "10:15")
  expect tab.texts(css(".risk .plain")) == ["10:15–10:30 Mail", "10:30–12:00 Mail"]
  tab.click(css(".risk.is-overloaded button", text: "Borrow Di"))
  expect staffing(tab, mail) == "222212222222"
}

test "Now is one step of Undo, is saved, and never follows the clock" {
  tab = open_desk(small_desk())
  tab.type("Now", each("00:00", "10:30", "24:00"))
  chosen = tab.value("Now")
  tab.click("Undo")
  expect tab.value("Now") == "" and tab.is_disabled("Undo")
  tab.click("Redo")
  wait(2h)
  tab.reload()
  expect tab.value("Now") == chosen and chosen != ""
  tab.type("Now", "Not started")
  expect figures(tab) == ["Overloaded", "Overloaded", "1", "1"]
    and tab.count(css(".now-bar p")) == 0
}

// The cards were handed out, Ann went home at 12:15, and Cy's lunch has moved to 14:00.
fn open_replanned() -> BrowserTab {
  tab = open_desk(the_four())
  for target in ["Day cards", "Mark as handed out", "Board"] { tab.click(target) }
  tab.type("Now", "12:15")
  give_rest_of_day_off(tab, "Ann")
  tab.click("Suggest breaks")
  tab
}

fn expect_replanned(tab: BrowserTab) {
  expect tab.value("Now") == "49" and figures(tab) == ["6 s", "9 s", "0", "0"]
  expect card_rows(tab, "Ann")[2] == "12:15–17:00 Off" and changed_cards(tab) == ["Ann", "Cy"]
}

test "just the cards that a replan changed say so, through Undo, a reload and a file" {
  set_time_limit(120s)
  tab = open_replanned()
  expect_replanned(tab)
  for target in ["Day cards", "Only changed"] { tab.click(target) }
  expect tab.is_visible("Print 2 cards") and tab.texts(css(".day-card h3")) == ["Ann", "Cy"]
  for target in ["Board", "Undo"] { tab.click(target) }
  expect changed_cards(tab) == ["Ann"]
  tab.click("Redo")
  tab.reload()
  expect_replanned(tab)

  for target in ["Plan", "Save to a file"] { tab.click(target) }
  fresh = open_tab("/", browser: "another")
  open_file(fresh, tab.downloads()[0].text())
  expect_replanned(fresh)
}

test "New day clears Now, time off and the marks, as one step of Undo" {
  set_time_limit(120s)
  tab = open_replanned()
  tab.click("New day")
  expect tab.value("Now") == "" and tab.is_disabled("New day") and changed_cards(tab).is_empty()
  expect card_rows(tab, "Ann")
    == ["09:00–12:00 Mail calls", "12:00–13:00 Lunch", "13:00–17:00 Mail calls"]
  expect card_rows(tab, "Cy")[1] == "14:00–15:00 Lunch"
  tab.click("Undo")
  expect_replanned(tab)
}

test "when another tab sets Now, a held break is let go and an open form can't be saved" {
  (holding, editing) = (open_desk(the_four()), open_tab("/"))
  holding.click("Ann: Lunch, 12:00–13:00")
  for target in ["Bob", "Rest of the day"] { editing.click(target) }
  open_tab("/").type("Now", "12:15")
  expect holding.count(css(".shade")) == 0 and editing.is_disabled("Save")
}
