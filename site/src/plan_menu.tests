import json
import test_tabs { css, open_tab, role }
import ./fixtures { mail, office_desk, saved_with_loans, small_desk }
import ./page_helpers { figures, open_desk, open_file, open_saved, paste_calls, staffing }

with test_tabs

test "a plan that's saved to a file opens again" {
  tab = open_desk(small_desk())
  for target in ["Plan", "Save to a file", "Plan", "Start an empty desk", "Replace"] {
    tab.click(target)
  }

  expect tab.is_visible("Set up your desk")
  open_file(tab, tab.downloads()[0].text())
  expect staffing(tab, mail) == "333321333333" and tab.count(css("dialog")) == 0
}

test "a file that isn't a plan changes nothing" {
  tab = open_desk(small_desk())
  lent_too_long = saved_with_loans([(mail, 44, 49)])
  open_file(tab, each(`{}`, "hello", lent_too_long))
  expect tab.is_visible("That file isn't a plan, so nothing has changed.")
  tab.click("Cancel")
  expect tab.is_disabled("Undo")
}

test "Undo brings back a plan that the sample replaced" {
  tab = open_desk(small_desk())
  for target in [
    "Plan",
    "Load the sample desk",
    "Replace",
    "Tove Berg: Lunch, 14:00–14:45",
    "Undo",
  ] {
    tab.click(target)
  }

  expect staffing(tab, mail) == "333321333333" and tab.count(css(".shade")) == 0
}

test "a plan outlasts choosing the sample and reloading" {
  tab = open_desk(small_desk())
  for target in ["Plan", "Load the sample desk"] { tab.click(target) }
  tab.reload()
  expect tab.texts(css(".line h2")) == ["Mail", "Maps"]
}

// The last three differ from the sample in just one thing.
fn own_plans() -> List<Desk> {
  var no_agents = Desk(), busier = sample_desk(), stricter = sample_desk()
  no_agents.put_line(small_desk().lines[0])
  busier.volume = 110
  stricter.rules.longest_stretch = 11
  unplaced = sample_desk().agents[0].shift.with_start(0, none) else panic("it needs no room")
  [no_agents, busier, stricter, sample_desk().with_shift(0, unplaced)]
}

// It tries whatever the menu has, so that it covers an item that's added later.
test "nothing in the menu replaces a plan of the lead's own unless she agrees" {
  set_time_limit(120s)
  saved = json.encode(own_plans()[each(0..4)])
  tab = open_saved(saved)
  tab.add_file("plan.json", "application/json", json.encode(small_desk()).bytes)
  tab.click("Plan")
  items = tab.texts(role(:menuitem))
  tab.press("escape")
  expect items.size >= 4
  for item in items {
    for target in ["Plan", item] { tab.click(target) }
    if tab.count(css(".drop-zone")) == 1 { tab.drop_files(css(".drop-zone"), ["plan.json"]) }
    expect tab.stored(:local, "desk") == saved
    tab.press("escape")
    expect tab.stored(:local, "desk") == saved and tab.count(css("dialog")) == 0
  }
}

test "the question can be declined, or left open while the plan is saved to a file" {
  tab = open_desk(office_desk([[], []], _ => 0))
  paste_calls(tab, "0.4\n2.5\n0.333333\n0.001")
  own = tab.stored(:local, "desk")
  for target in ["Plan", "Load the sample desk", "Cancel"] { tab.click(target) }
  tab.reload()
  expect figures(tab) == ["49 s", "1 min 4 s", "0", "1"]

  for target in ["Plan", "Load the sample desk", "Save to a file"] { tab.click(target) }
  expect tab.downloads()[0].text() == own and tab.is_visible("Load the sample desk?")
  tab.click("Replace")
  expect figures(tab) == ["Overloaded", "Overloaded", "7", "11"] and tab.count(css(".risk")) == 17

  for target in ["Plan", "Start an empty desk"] { tab.click(target) }
  expect tab.is_visible("Set up your desk") and tab.count(css("dialog")) == 0
  for _ in 0..2 { tab.click("Undo") }
  expect tab.stored(:local, "desk") == own
}

test "a file replaces the lead's plan once she agrees" {
  tab = open_desk(own_plans()[0])
  open_file(tab, json.encode(small_desk()))
  expect tab.texts(css("dialog h2")) == ["Open this file?"]
  tab.click("Replace")
  expect staffing(tab, mail) == "333321333333" and tab.count(css("dialog")) == 0
}

test "nothing is asked if the plan has no lines, is the sample, or is the same as the new one" {
  var no_lines = Desk()
  no_lines.volume = 150
  tab = open_desk(each(no_lines, sample_desk(), small_desk()))
  open_file(tab, json.encode(small_desk()))
  expect staffing(tab, mail) == "333321333333" and tab.count(css("dialog")) == 0
}

test "an open question can't replace what another tab has changed since" {
  tab = open_desk(small_desk())
  for target in ["Plan", "Start an empty desk", "Save to a file"] { tab.click(target) }
  open_tab("/").click("Suggest breaks")
  expect tab.is_disabled("Replace") and tab.has_text(role(:alert), "Another tab")
}
