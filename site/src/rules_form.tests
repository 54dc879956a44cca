import test_tabs { BrowserTab, css, open_tab }
import ./fixtures { small_desk }
import ./page_helpers { figures, open_desk }

with test_tabs

test "the Rules dialog says what may give way, and what suggestions prefer" {
  tab = open_desk(small_desk())
  tab.click("Rules")
  expect tab.has_text(
    css("dialog"),
    "lunch may give way by up to 1 h, but the shortest stretch doesn't",
  )
  expect tab.texts(css("dialog ol li")) == [
    "The least overload",
    "The fewest quarter hours with calls and nobody on the line",
    "The least waiting beyond the line's target, added over all callers",
    "The most agents left on an overloaded line during the agent's breaks and training",
    "The best spacing, by these Rules as they're set",
    "The least waiting",
  ]
  expect tab.has_text(css("dialog"), "the fewest of an agent's breaks to the last three.")
}

test "new rules flag days at once, and shape the next suggestion" {
  tab = open_desk(small_desk())
  tab.click("Rules")
  tab.type("Longest stretch of work", "1 h 15 min")
  tab.click("Save")
  expect tab.texts(css(".unfinished > *"))[..2] == ["Ann", "No rest 10:30–12:00"]
  tab.click("Suggest breaks")
  expect tab.is_visible("Ann: Lunch, 10:15–10:45")
}

fn suggest_with_rule(rule: Str, length: Str) -> BrowserTab {
  tab = open_tab("/")
  tab.click("Rules")
  tab.type(rule, length)
  for target in ["Save", "Suggest breaks"] { tab.click(target) }
  tab
}

test "a longer shortest stretch shapes the sample's suggestion" {
  tab = suggest_with_rule("Shortest stretch of work", "1 h 30 min")
  expect tab.is_visible("Moved 43 breaks. Undo brings back your plan.")
  expect tab.is_visible("Lunch is now outside the time that the Rules ask for: Olga Novak.")
  expect tab.count(css("[data-kind=warning]")) == 1
  expect figures(tab) == ["20 s", "3 min 11 s", "0", "3"]
}

test "so does less time either side of lunch" {
  tab = suggest_with_rule("Time either side of lunch", "2 h")
  expect tab.is_visible("Moved 48 breaks. Undo brings back your plan.")
  expect tab.count(css("[data-kind=warning]")) == 0
  expect figures(tab) == ["17 s", "3 min 11 s", "0", "3"]
}
