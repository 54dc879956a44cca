// Borrow all, from the button to the board, the list of loans, the cards and Undo.
import json
import test_tabs { BrowserTab, css, open_tab }
import ./fixtures { small_desk }
import ./page_helpers { card_rows, changed_cards, figures, give_rest_of_day_off, open_desk }
import ./sample { sample_desk }

with test_tabs

fn listed_loans(tab: BrowserTab) -> List<Text> { tab.texts(css(".changes li")) }

fn drawn_loans(tab: BrowserTab) -> List<Text> { tab.texts(css(".track .on-loan")) }

const iness_loans: List<Text> = [
  "Ines Moreau to Backup for 16:00–16:15",
  "Ines Moreau to Backup for 16:30–16:45",
]

test "one press lends Ines twice, and then there's no button" {
  set_time_limit(120s)
  tab = open_tab("/")
  tab.type("Now", "13:00")
  expect figures(tab) == ["Overloaded", "Overloaded", "6", "5"] and tab.count(css(".risk")) == 10
  tab.click("Borrow all")
  expect tab.is_visible("Made 2 loans. Undo brings back your plan.")
  expect listed_loans(tab) == iness_loans and not tab.screen().contains("Passed over")
  expect figures(tab)[2..] == ["6", "3"] and tab.count(css(".risk")) == 8
  expect not tab.is_visible("Borrow all")
  rows = card_rows(tab, "Ines Moreau")
  expect rows[rows.size - 5..] == [
    "14:45–16:00 Ledger calls",
    "16:00–16:15 Backup calls",
    "16:15–16:30 Break",
    "16:30–16:45 Backup calls",
    "16:45–18:00 Ledger calls",
  ]
  expect listed_loans(tab) == iness_loans
}

test "the loans are listed before the day has started too" {
  set_time_limit(120s)
  tab = open_tab("/")
  tab.click("Suggest breaks")
  expect tab.count(css(".risk")) == 2 and tab.count(css(".risk .link")) == 0
  expect not tab.is_visible("Borrow all") and drawn_loans(tab).is_empty()
  tab.type("Call volume", "10% more calls")
  expect figures(tab) == ["25 s", "4 min 12 s", "0", "7"]
  tab.click("Borrow all")
  expect listed_loans(tab) == [
    "Chloe Martin to Payroll for 09:45–10:00",
    "Dev Patel to Backup for 13:15–13:30",
    "Chloe Martin to Payroll for 14:15–14:30",
  ]
  expect figures(tab) == ["24 s", "4 min 12 s", "0", "4"]
}

test "when Jonas goes home, each press takes what's listed, and is one step of Undo" {
  set_time_limit(120s)
  tab = open_tab("/")

  // In the wider window the button stays under the pointer, and in the other the page scrolls.
  tab.resize(each(1440, 1280), 720)
  for target in ["Suggest breaks", "Day cards", "Mark as handed out", "Board"] { tab.click(target) }
  tab.type("Now", "12:00")
  give_rest_of_day_off(tab, "Jonas Weber")
  at_first: List<Text> = ["39 s", "6 min 26 s", "0", "12"]
  after_one: List<Text> = ["27 s", "3 min 11 s", "0", "4"]
  expect figures(tab) == at_first

  tab.double_click("Borrow all")
  expect tab.is_visible("4 loans made")
    and listed_loans(tab) == [
      "Chloe Martin to Payroll for 12:00–12:45",
      "Grace Liu to Payroll for 13:15–13:30",
      "Chloe Martin to Payroll for 14:15–14:45",
      "Chloe Martin to Payroll for 15:30–16:00",
    ]
  expect figures(tab) == after_one and tab.count(css(".shade, dialog")) == 0
  expect changed_cards(tab) == ["Chloe Martin", "Grace Liu", "Jonas Weber"]

  expect tab.texts(css(".risk:has(.link) button")) == ["13:30–13:45 Payroll", "Borrow Chloe Martin"]
  tab.click("Borrow all")
  expect tab.is_visible("1 loan made")
  expect listed_loans(tab) == ["Chloe Martin to Payroll for 13:30–13:45"]
  expect figures(tab) == ["26 s", "3 min 11 s", "0", "3"]

  tab.click("Undo")
  expect figures(tab) == after_one and tab.count(css(".changes")) == 0
  tab.click("Undo")
  expect figures(tab) == at_first and changed_cards(tab) == ["Jonas Weber"]
  tab.click("Redo")
  tab.reload()
  expect figures(tab) == after_one and drawn_loans(tab) == List.filled(4, Text("Payroll"))
}

test "a held break is put back first, and a loan can be removed in the agent's form" {
  set_time_limit(120s)
  tab = open_tab("/")
  tab.type("Now", "13:00")
  tab.click("Ines Moreau: Lunch, 14:00–14:45")
  tab.press("right")
  expect tab.is_visible("Ines Moreau, lunch at 14:15–15:00")
  tab.click("Borrow all")
  expect listed_loans(tab) == iness_loans and tab.count(css(".shade, .hand-bar")) == 0
  expect tab.is_visible("Ines Moreau: Lunch, 14:00–14:45")

  for target in [css(".lane-name button", text: "Ines Moreau"), "Remove cover 1", "Save"] {
    tab.click(target)
  }

  expect tab.attribute(css(".track .on-loan"), "data-tip") == "On Backup, 16:30–16:45"
  expect figures(tab)[2..] == ["6", "4"] and tab.count(css(".changes")) == 0
  expect tab.is_visible("Borrow all")
}

test "the page says when an offer was passed over, and Backup keeps to its target" {
  set_time_limit(120s)
  tab = open_tab("/")
  expect tab.is_visible("Borrow Tove Berg")
  tab.click("Borrow all")
  expect listed_loans(tab) == [Text("Priya Nair to Ledger for 12:30–12:45")] + iness_loans
  expect tab.has_text(css("body"), "Passed over 1 offer, since an earlier loan took the agent")
  expect tab.count(css("#wait-3-50.is-fine")) == 1 and tab.count(css("#wait-2-50.is-late")) == 1
}

test "the list of loans takes the place of the list of moves, and goes with another tab's change" {
  var desk = small_desk()
  desk.set_now(40)
  tab = open_desk(desk)
  tab.click("Suggest breaks")
  expect tab.is_visible("Suggest breaks moved")
  tab.click("Borrow all")
  expect tab.count(css(".changes")) == 1 and tab.is_visible(css("#loans-made"))

  // The sample doesn't have the line that the list names.
  tab.store(:local, "desk", json.encode(sample_desk()))
  expect tab.is_visible("Borrow Tove Berg") and tab.count(css(".changes")) == 0
  expect tab.browser_messages().is_empty()
}

test "the list comes into view, and the keyboard can still undo" {
  tab = open_desk(small_desk())
  tab.resize(each(1440, 1100, 390), 500)
  tab.press_in("Borrow all", "enter")
  list = tab.bounding_box(css(".changes"))
  expect tab.is_focused(css(".changes")) and list.y >= 0.0 and list.y + list.height <= 500.0
  tab.press("control+z")
  expect drawn_loans(tab).is_empty()
}
