import test_tabs { css, open_tab }
import ./erlang { CallCount }
import ./fixtures { mail, paired_desk, small_desk }
import ./page_helpers { figures, open_desk, staffing }

with test_tabs

test "a suggestion is one step of Undo, however often it's asked for" {
  tab = open_desk(small_desk())
  tab.click("Suggest breaks")
  expect tab.is_visible("Moved 2 breaks. Undo brings back your plan.")

  // (15 × 100 s + 21 × 13.636 s + 12 × 8.571 s) / 48 callers is 39.4 s.
  expect figures(tab) == ["40 s", "1 min 40 s", "0", "5"]
  tab.click("Suggest breaks")
  expect tab.is_visible("No better places were found.")
  tab.press("ctrl+z")
  expect staffing(tab, mail) == "333321333333" and tab.is_disabled("Undo")
  tab.click("Redo")
  expect figures(tab)[0] == "40 s"
}

test "the sample, which can be cleared of overloads, is planned for the least waiting" {
  tab = open_tab("/")
  tab.click("Suggest breaks")
  expect figures(tab) == ["17 s", "3 min 11 s", "0", "3"]
}

test "a busier day lengthens the waits" {
  tab = open_desk(small_desk())
  tab.type("Call volume", "50% more calls")

  // At half an erlang, a tenth of callers wait for two agents: 0.1 × 300 s / 1.5.
  expect tab.texts(css(".line .badge")) == ["Overloaded", "Average wait 20 s"]
}

test "a quieter day shortens the waits, and Calls says so beside the whole forecast" {
  tab = open_tab("/")
  tab.type("Call volume", "20% fewer calls")
  expect figures(tab) == ["Overloaded", "Overloaded", "4", "5"]
  tab.click("Calls")
  expect figures(tab)[0] == "290"
  expect tab.is_visible("The waits assume 80% of these calls, as set on the board.")
}

test "the board says what volume it assumes, even one that only a file can set" {
  var desk = small_desk()
  desk.volume = each(50, 60, 100, 125, 200)
  expect open_desk(desk).value("Call volume") == "{desk.volume}"
}

test "two tabs share the plan, and neither can undo the other's work" {
  first = open_desk(small_desk())
  second = open_tab("/")
  first.click("Bob: Break, 10:15–10:30")
  second.click("Ann: Lunch, 10:00–10:30")
  first.click(css("#start-44"))
  second.click("Ann: Lunch, 10:00–10:30")
  second.click(css("#start-36"))
  expect staffing(first, mail) == "223333332333" and first.is_disabled("Undo")
}

test "a line that meets its target still does after a suggestion" {
  (calls, worst) = each((12, "43 s"), (11, "27 s"))
  tab = open_desk(paired_desk(CallCount(calls)))
  expect figures(tab)[1..] == [worst, "0", "0"]
  tab.click("Suggest breaks")
  expect figures(tab)[1..] == [worst, "0", "0"]
  expect tab.is_visible("Every line meets its target all day.")
}

const all_clear = "Every line meets its target all day."

test "the figures say that they leave out breaks which aren't placed" {
  tab = open_desk(paired_desk(12, is_placed: false))
  expect figures(tab) == ["5 s", "5 s", "0", "0"]
  expect not tab.is_visible(all_clear)
  expect tab.is_visible("24 breaks aren't placed, so the figures leave them out.")
  tab.click("Suggest breaks")
  expect not tab.screen().contains("placed")
}

test "a break that's being tried is in the figures, and isn't said to be left out" {
  tab = open_desk(small_desk())
  note = "1 break isn't placed, so the figures leave it out."
  tab.click("Cy: Training, 30 min, not placed")
  expect tab.is_visible(note) and figures(tab)[3] == "1"
  tab.hover(css("#start-36"))
  expect not tab.is_visible(note) and figures(tab)[3] == "3"
}

const amaras_lunch = "Amara Okafor: Lunch, 12:00–12:45"

test "Suggest breaks leaves a pinned lunch where it is" {
  tab = open_tab("/")
  for target in [amaras_lunch, "Pin", "Suggest breaks"] { tab.click(target) }
  expect tab.is_visible("Moved 43 breaks. Undo brings back your plan.")
  expect tab.is_visible("{amaras_lunch}, pinned")
}

test "Suggest breaks moves that lunch once it's unpinned" {
  tab = open_tab("/")
  for target in [amaras_lunch, "Pin", "{amaras_lunch}, pinned", "Unpin", "Suggest breaks"] {
    tab.click(target)
  }

  expect tab.is_visible("Moved 42 breaks. Undo brings back your plan.")
  expect tab.is_visible("Amara Okafor: Lunch, 11:15–12:00")
}
