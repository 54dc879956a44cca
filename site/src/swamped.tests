// Suggestions for a line that's overloaded wherever its breaks go.
import test_tabs { css }
import ./erlang { CallCount }
import ./fixtures { mail, office_hours, swamped_desk }
import ./page_helpers { figures, on_the_phones, open_desk }
import ./suggest { suggest_breaks }

test "eight agents on a swamped line take their breaks in turn" with test_tabs {
  tab = open_desk(swamped_desk(8, 30))
  tab.click("Suggest breaks")
  expect tab.count(css(".track .piece")) == 24 and tab.count(css(".left-out")) == 0
  expect on_the_phones(tab, mail).size == 32 and on_the_phones(tab, mail).all(count => count >= 4)
  expect figures(tab) == ["Overloaded", "Overloaded", "32", "0"]
}

test "two agents on a swamped line are never both away" with test_tabs {
  tab = open_desk(swamped_desk(2, 6))
  tab.click("Suggest breaks")
  expect on_the_phones(tab, mail).sorted() == List.filled(10, 1) + List.filled(22, 2)
}

test "the star keeps someone on a swamped line" with test_tabs {
  tab = open_desk(swamped_desk(2, 6, is_placed: true))
  tab.click("Ann: Lunch, 12:00–12:45")
  expect tab.is_visible("Best: 11:15, overloaded")
}

test "once Now is set, just enough moves to keep someone on a swamped line" with test_tabs {
  tab = open_desk(swamped_desk(8, 30, is_placed: true))
  tab.type("Now", "11:00")
  tab.click("Suggest breaks")
  expect tab.texts(css(".changes li")).map(move => Text(move.cut(':').0)) == ["Ann", "Ann", "Ann"]
  expect not on_the_phones(tab, mail).has(0)
  replanned = tab.stored(:local, "desk")
  tab.click("Suggest breaks")
  expect tab.is_visible("No better places were found.") and tab.stored(:local, "desk") == replanned
}

type TeamSize = Int where 2 <= it <= 8
type Flood = CallCount where 24 <= it <= 9999
type UpToEleven = Int where 0 <= it <= 44

test "however swamped a team is, someone is left to answer" (
  agents: TeamSize,
  calls: Flood,
  is_placed: Bool,
  now: UpToEleven?,
) {
  var desk = swamped_desk(agents, calls, is_placed: is_placed)
  desk.set_now(now)
  plan = suggest_breaks(desk)
  expect plan.unplaced_count() == 0
  for slot in office_hours.from..office_hours.to { expect plan.headcounts(slot)[0] > 0 }
}
