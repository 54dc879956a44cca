import test_tabs { BrowserTab, css, open_blank_tab, role }
import ./fixtures { breaks_due, mail, office_desk, small_desk }
import ./line { Line }
import ./page_helpers { figures, on_the_phones, open_desk, sheet_column }

with test_tabs

fn open_calls() -> BrowserTab {
  tab = open_desk(small_desk())
  tab.click("Calls")
  tab
}

test "a new line that's filled from a total is overloaded until it has agents" {
  tab = open_calls()
  tab.click("Add a line")
  tab.click("Save")
  expect tab.is_visible("Give the line a name.")
  tab.type("Product", "Notes")
  tab.type("Average call, in seconds", "250")
  tab.click("Save")
  tab.click("Fill from a total")
  tab.type("Calls in the day", "80")
  tab.type("Closes", "08:00")
  tab.click("Save")
  expect tab.is_visible("The line has to close after it opens.")
  tab.type("Closes", "11:00")
  tab.click("Save")
  expect figures(tab) == ["80", "4 min 10 s", "1 min"]
  tab.click("Board")
  expect tab.texts(css(".risk.is-overloaded .plain"))[0] == "09:00–11:00 Notes"
}

test "a line with over 9,999 calls a day can be filled from its total" {
  var desk = small_desk()
  desk.put_line(Line { ..desk.lines[0], calls: List.filled(96, 125) })
  tab = open_desk(desk)
  for target in ["Calls", "Fill from a total", "Save"] { tab.click(target) }
  expect figures(tab)[0] == "12000"
  tab.click("Fill from a total")
  tab.type("Calls in the day", "900000")
  tab.click("Save")
  expect tab.is_visible("That would put more than 9999 calls in a quarter hour.")
  tab.type("Calls in the day", "13000")
  tab.click("Save")
  expect figures(tab)[0] == "13000"
}

test "editing a line keeps its forecast" {
  tab = open_calls()
  tab.click("Edit the line")
  tab.type("Target wait, in seconds", "100")
  tab.click("Save")
  expect figures(tab) == ["36", "5 min", "1 min 40 s"]
}

test "a line can be removed only once it has no agents" {
  tab = open_calls()
  for target in ["Maps", "Remove the line"] { tab.click(target) }
  expect tab.is_visible("Maps still has agents. Move or remove them first.")
  for target in ["Team", "Remove Di", "Remove Ed", "Calls", "Maps", "Remove the line"] {
    tab.click(target)
  }

  expect tab.texts(css("[aria-label=Lines] [role=tab]")) == ["Mail"]
}

fn fill_quiet_line(total: Str) -> BrowserTab {
  tab = open_desk(office_desk([breaks_due, breaks_due], _ => 0))
  for target in ["Calls", "Fill from a total"] { tab.click(target) }
  tab.type("Calls in the day", total)
  tab.click("Save")
  tab
}

test "a quiet line that's filled from a total is never left unanswered" {
  tab = fill_quiet_line("20")
  expect figures(tab)[0] == "20"
  for target in ["Board", "Suggest breaks"] { tab.click(target) }
  expect tab.count(css(".track .piece")) == 6 and figures(tab)[2] == "0"
  expect on_the_phones(tab, mail).size == 32 and not on_the_phones(tab, mail).has(0)
  expect tab.count(css(`.column[aria-label*="No calls"]`)) == 0
}

test "the smallest total gives each quarter hour a hundredth, and 0 clears them" {
  tab = fill_quiet_line("0.32")
  expect figures(tab)[0] == "0.32" and sheet_column(tab, 1).all(calls => calls == "0.01")
  tab.click("Fill from a total")
  expect tab.value("Calls in the day") == "0.32"
  tab.type("Calls in the day", "0")
  tab.click("Save")
  expect figures(tab)[0] == "0"
}

test "a total that's too small, or isn't a number, is refused" {
  (total, message) = each(
    ("0.31", "That's too few to give every quarter hour 0.01 calls."),
    ("-1", "The total has to be a number from 0 to 959904."),
  )
  tab = fill_quiet_line(total)
  expect tab.is_visible(message)
  tab.click("Cancel")
  expect figures(tab)[0] == "0" and tab.is_disabled("Undo")
}

const no_number = "The total has to be a number from 0 to 959904."

const could_be_thousands =
  "That point could mark thousands. Leave the point out, or give two decimals at most."

test "a total is read by one rule in every browser" {
  set_time_limit(120s)
  tab = open_blank_tab()
  tab.set_language(each("en-US", "de-DE", "fr-FR"))
  tab.visit("/")
  for target in ["Calls", "Fill from a total"] { tab.click(target) }
  for (typed, message) in [
    ("1.200", could_be_thousands),
    ("12,5", no_number),
    ("12.345", could_be_thousands),
    ("1.200,5", no_number),
  ] {
    tab.type("Calls in the day", typed)
    tab.click("Save")
    expect tab.texts(role(:alert)) == [message] and figures(tab)[0] == "290"
  }

  for (typed, total) in [
    ("1200", "1200"),
    ("1.2", "1.2"),
    ("1,200", "1200"),
    ("1.20", "1.2"),
    ("1234.567", "1234.57"),
    ("1.2000", "1.2"),
  ] {
    tab.type("Calls in the day", typed)
    tab.click("Save")
    expect figures(tab)[0] == total
    tab.click("Fill from a total")
    expect tab.value("Calls in the day") == total
  }
}
