import json
import test_tabs { css, open_tab, role }
import ./clock { at }
import ./fixtures { as_version_1, mail, maps, saved_with_loans, small_desk }
import ./page_helpers { figures, give_rest_of_day_off, open_desk, open_saved, staffing }

const unreadable = "The saved plan couldn't be read, so this is the sample desk. A change here replaces the saved plan."

test "a first visit shows the sample desk, with its overloads" with test_tabs {
  tab = open_tab("/")
  expect tab.texts(css(".line h2")) == ["Ledger", "Payroll", "Backup"]
  expect tab.count(css(".agent-row")) == 20
  expect figures(tab)[..3] == ["Overloaded", "Overloaded", "7"]
  expect tab.count(css(".column.is-overloaded")) == 7
}

test "README.md's example runs as it's shown" with test_tabs {
  set_time_limit(120s)
  tab = open_tab("/")
  expect figures(tab) == ["Overloaded", "Overloaded", "7", "11"] and tab.count(css(".risk")) == 17

  tab.click("Chloe Martin: Lunch, 11:30–12:15")
  tab.hover(css("#start-{at(11)}"))
  expect tab.is_visible("Adds 3.4 min of waiting in all. The average wait peaks at 16 s.")
  expect tab.is_visible("Best: 11:15")
  tab.click("Cancel")

  tab.click("Suggest breaks")
  expect tab.is_visible("Moved 42 breaks. Undo brings back your plan.")
  expect tab.texts(css("[data-kind=warning]")) == []
  expect figures(tab) == ["17 s", "3 min 11 s", "0", "3"]
  for target in ["Day cards", "Mark as handed out", "Board"] { tab.click(target) }

  tab.type("Now", "12:00")
  give_rest_of_day_off(tab, "Jonas Weber")
  expect figures(tab) == ["39 s", "6 min 26 s", "0", "12"]

  tab.click("Borrow all")
  expect tab.is_visible("4 loans made") and figures(tab) == ["27 s", "3 min 11 s", "0", "4"]
  expect tab.texts(css(".changes li"))[0] == "Chloe Martin to Payroll for 12:00–12:45"

  for target in ["Day cards", "Only changed"] { tab.click(target) }
  expect tab.texts(css(".day-card h3")) == ["Chloe Martin", "Grace Liu", "Jonas Weber"]
}

test "a saved plan that breaks a rule is never shown" with test_tabs {
  (good, bad) = each((`"start":40`, `"start":47`), (`"home":3`, `"home":4`), (`"id":12`, `"id":11`))
  tab = open_desk(small_desk())
  expect tab.count(css(".agent-row")) == 5
  tab.store(:local, "desk", json.encode(small_desk()).replace(good, bad))
  tab.reload()
  expect tab.is_visible(unreadable)
}

test "a saved plan with loans that overlap is shown only if it's an old one" with test_tabs {
  saved = saved_with_loans([(mail, 44, 47), (mail, 46, 60)])
  expect open_saved(saved).is_visible(unreadable)
  tab = open_saved(as_version_1(saved))
  expect staffing(tab, mail) == "333321334444" and staffing(tab, maps) == "222222221111"
}

test "the lead's own plan isn't called the sample when another tab's can't be read" with test_tabs {
  tab = open_desk(small_desk())
  tab.store(
    :local,
    "desk",
    json.encode(small_desk()).replace(`"stet_version":2`, `"stet_version":3`),
  )
  expect tab.texts(css(".line h2")) == ["Mail", "Maps"]
  expect tab.texts(css("[role=alert] p")) == [
    "Another tab saved a plan that couldn't be read, so this is the one from before. A change here replaces the saved plan.",
  ]
}

test "random use never breaks the page" with test_tabs {
  set_time_limit(300s)
  tab = open_desk(small_desk())
  tab.click(each("Board", "Day cards", "Team", "Calls"))
  tab.run_random_steps(40)
}

test "every screen fits a phone" with test_tabs {
  tab = open_tab("/")
  tab.resize(390, 800)
  for screen in ["Board", "Day cards", "Team", "Calls"] {
    tab.click(screen)
    expect not tab.overflows_horizontally(css("html"))
  }
}

const download = "Download the unreadable plan"

test "an unreadable plan can be downloaded exactly, before and after it's replaced" with test_tabs {
  text = each("not a plan", "", " \{\"lines\": é😀\r\n\n")
  tab = open_saved(text)
  tab.click(download)
  for target in ["Chloe Martin: Lunch, 11:30–12:15", "Best: 11:15"] { tab.click(target) }
  expect not tab.is_visible(unreadable)
  for target in ["Plan", download] { tab.click(target) }
  tab.reload()
  expect not tab.is_visible(unreadable)
  for target in ["Plan", download] { tab.click(target) }
  expect tab.downloads().map(file => file.text()) == List.filled(3, Text(text))
}

test "the warning has the latest unreadable plan, and the menu the replaced one" with test_tabs {
  tab = open_desk(small_desk())
  tab.store(:local, "desk.unread", "older")
  tab.store(:local, "desk", "newer")
  for target in [download, "Plan", role(:menuitem, download)] { tab.click(target) }
  expect tab.downloads().map(file => file.text()) == ["newer", "older"]
}

test "the menu offers an unreadable plan only while the browser keeps one" with test_tabs {
  tab = open_desk(small_desk())
  tab.click("Plan")
  expect tab.count(role(:menuitem)) == 4
  tab.store(:local, "desk.unread", "not a plan")
  expect tab.is_visible(download)
  tab.store(:local, "desk.unread", none)
  expect tab.count(role(:menuitem)) == 4
}

test "an unreadable plan stays in reach if storage is too full to replace it" with test_tabs {
  tab = open_saved("not a plan")
  tab.set_storage_full(true)
  for target in ["Plan", "Start an empty desk", download] { tab.click(target) }
  expect tab.downloads()[0].text() == "not a plan"
}

test "on an empty desk, each screen says what to do first" with test_tabs {
  tab = open_tab("/")
  for target in ["Plan", "Start an empty desk", "Day cards"] { tab.click(target) }
  expect tab.is_visible("Each agent that you add under Team gets a card here.")
  tab.click("Team")
  expect tab.is_visible("Add a phone line under Calls first, so that agents have one to answer.")
  for target in ["Board", "Begin with the calls"] { tab.click(target) }
  expect tab.is_visible("Add a phone line for each product that you support.")
}
