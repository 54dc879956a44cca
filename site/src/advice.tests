// What the page says after Suggest breaks, of those whom no day fits.
import json
import test_tabs { BrowserTab, css, open_tab }
import ./clock { at }
import ./fixtures { give_rest_of_day_off, morning, office_desk, open_desk, replanned_desk }
import ./shift { Break }
import ./suggest { suggest_breaks }

// It starts with no toasts, and gives the warnings that aren't about a lunch.
fn advice_after_suggesting(tab: BrowserTab) -> List<Text> {
  tab.reload()
  tab.click("Suggest breaks")
  warnings = tab.texts(css("[data-kind=warning]")).map(text => text.replace(" ×", ""))
  warnings.filter(text => not text.starts_with("Lunch is now"))
}

test "the advice suits someone whose long stretch is over, and who then goes home" with test_tabs {
  set_time_limit(120s)
  tab = open_tab("/")
  for target in ["Amara Okafor", "Remove break 1", "Save"] { tab.click(target) }
  tab.type("Now", "13:00")
  expect advice_after_suggesting(tab)
    == ["Amara Okafor has already worked too long a stretch, so gets no more suggestions today."]

  for target in ["Amara Okafor", "Add a break", "Save"] { tab.click(target) }
  give_rest_of_day_off(tab, "Amara Okafor")
  expect advice_after_suggesting(tab)
    == ["Amara Okafor has no time left for a break. You can remove it in their form."]
}

test "someone with too few rests is told to add one" with test_tabs {
  tab = open_tab("/")
  for target in ["Amara Okafor", "Remove break 3", "Remove break 1", "Save"] { tab.click(target) }
  expect advice_after_suggesting(tab)
    == ["No day fits the rules for Amara Okafor. Try adding a rest, or unpinning a break."]
}

// Words from the advice that someone is due, worked out plainly from README.md.
fn advice_due(desk: Desk, day: Shift) -> Str? {
  var worked = 0, is_too_long = false, was_too_long = false, has_work_left = false
  for slot in day.hours.from..day.hours.to {
    is_past = slot < (desk.now else 0)
    worked = if day.is_resting(slot) { 0 } else { worked + 1 }
    if worked > 0 and not is_past { has_work_left = true }
    if worked > desk.rules.longest_stretch {
      is_too_long = true
      if is_past { was_too_long = true }
    }
  }

  has_break_to_place = day.time_off != day.hours and day.breaks.any(item => item.start is none)
  if has_break_to_place and not has_work_left { return "no time left" }
  if was_too_long { return "already worked" }
  if has_break_to_place or is_too_long { "Try adding a rest" } else { none }
}

fn expect_due(advice: [Text], desk: Desk) {
  for agent in desk.agents {
    said = advice.filter(text => text.contains(agent.name))
    match advice_due(desk, agent.shift) {
      some(words) => expect said.size == 1 and said[0].contains(words)
      none => expect said.is_empty()
    }
  }
}

type Morning = Int where 36 <= it <= 48

test "everyone whom no day fits gets just the advice that they're due" (seed: u32, now: Morning?) {
  var desk = replanned_desk(seed)
  desk.set_now(now)
  plan = suggest_breaks(desk)
  expect_due(advice_for(plan), plan)
}

test "the page gives that advice, however many kinds there are at once" with test_tabs {
  var desk = replanned_desk(u32(each(0..3)))
  desk.set_now(each(none, some(morning.from + 5), some(morning.from + 9), some(morning.to)))
  tab = open_desk(desk)
  advice = advice_after_suggesting(tab)
  expect_due(advice, json.decode<Desk>(tab.stored(:local, "desk") else ""))
}

// Ann and Bob have worked since 09:00, and each has a break to place.
fn advice_at(now: Time) -> Text {
  due: List<Break> = [Break { kind: :coffee, length: 1 }]
  var desk = office_desk([due, due], _ => 1)
  desk.set_now(now)
  advice_for(desk).join(" | ")
}

test advice_at {
  at(12)             => "No day fits the rules for Ann, Bob. Try adding a rest, or unpinning a break."
  at(12, minute: 15) => "Ann, Bob have already worked too long a stretch, so get no more suggestions today."
  at(16, minute: 45) => "Ann, Bob have already worked too long a stretch, so get no more suggestions today."
  at(17)             => "Ann, Bob have no time left for a break. You can remove it in their form."
}

test "training counts as work left, until the shift is over" with test_tabs {
  (now, advice) = each(
    ("16:15", "No day fits the rules for Rosa Mendez. Try adding a rest, or unpinning a break."),
    ("17:00", "Rosa Mendez has no time left for a break. You can remove it in their form."),
  )
  tab = open_tab("/")
  tab.type("Now", now)
  for target in ["Rosa Mendez", "Add a break", "Save"] { tab.click(target) }
  expect advice_after_suggesting(tab) == [advice]
}
