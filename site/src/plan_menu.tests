import test_tabs { css }
import ./fixtures { mail, open_desk, saved_with_loans, small_desk, staffing }

with test_tabs

test "a plan that's saved to a file opens again" {
  tab = open_desk(small_desk())
  for target in ["Plan", "Save to a file", "Plan", "Start an empty desk"] { tab.click(target) }
  expect tab.is_visible("Set up your desk")
  tab.add_file("plan.json", "application/json", tab.downloads()[0].body)
  for target in ["Plan", "Open a file"] { tab.click(target) }
  tab.drop_files(css(".drop-zone"), ["plan.json"])
  expect staffing(tab, mail) == "333321333333" and tab.count(css("dialog")) == 0
}

test "a file that isn't a plan changes nothing" {
  tab = open_desk(small_desk())
  lent_too_long = saved_with_loans([(mail, 44, 49)])
  tab.add_file("other.json", "application/json", each(`{}`, "hello", lent_too_long).bytes)
  for target in ["Plan", "Open a file"] { tab.click(target) }
  tab.drop_files(css(".drop-zone"), ["other.json"])
  expect tab.is_visible("That file isn't a plan, so nothing has changed.")
  tab.click("Cancel")
  expect tab.is_disabled("Undo")
}

test "Undo brings back a plan that the sample replaced" {
  tab = open_desk(small_desk())
  for target in ["Plan", "Load the sample desk", "Tove Berg: Lunch, 14:00–14:45", "Undo"] {
    tab.click(target)
  }

  expect staffing(tab, mail) == "333321333333" and tab.count(css(".shade")) == 0
}

test "a plan outlasts choosing the sample and reloading" {
  tab = open_desk(small_desk())
  for target in ["Plan", "Load the sample desk"] { tab.click(target) }
  tab.reload()
  expect tab.texts(css(".line h2")) == ["Mail", "Maps"]
}
