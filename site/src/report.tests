// Who is named after Suggest breaks, for their lunch or because no day fits them, and with what
// advice.
import test_tabs { BrowserTab, css, open_tab }
import ./clock { at }
import ./fixtures {
  late_break_desk, long_rush, morning, morning_shift, office_desk, office_hours, paired_desk,
  replanned_desk, rush_desk, short_rush, small_desk, the_four,
}
import ./page_helpers { give_rest_of_day_off, open_desk, saved_desk }
import ./shift { Break }
import ./suggest { suggest_breaks }

const odd_lunch = "Lunch is now outside the time that the Rules ask for"

test "a suggestion names an agent whose lunch it moves or places outside its time" with test_tabs {
  tab = open_desk(rush_desk(short_rush, each(some(at(12)), some(at(10)), none)))
  tab.click("Suggest breaks")
  expect tab.is_visible("{odd_lunch}: Ann.")
}

test "everyone who is given an early or a late lunch is named" with test_tabs {
  tab = open_desk(paired_desk(12, is_placed: false))
  tab.click("Suggest breaks")
  usual = ["12:00–13:00", "12:15–13:15", "12:30–13:30", "12:45–13:45", "13:00–14:00"]
  everyone = paired_desk(12).agents.map(agent => "{agent.name}")
  odd = everyone.filter(name => not usual.any(time => tab.is_visible("{name}: Lunch, {time}")))
  expect odd.size >= 4 and tab.is_visible("{odd_lunch}: {odd.join(", ")}.")
}

test "nobody is named for a lunch that stays, or that moves to its proper time" with test_tabs {
  tab = open_desk(
    each(
      paired_desk(6),
      rush_desk(short_rush, at(11)),
      rush_desk(long_rush, none),
      rush_desk(long_rush, at(10)),
    )
  )
  tab.click("Suggest breaks")
  expect not tab.screen().contains(odd_lunch)
}

test "only a lunch that has moved gets its agent named, and only once" {
  lunch = Break { kind: :lunch, length: 1, start: at(9) }
  coffee = Break { kind: :coffee, length: 1, start: at(10) }
  unplaced = Break { ..lunch, start: none }
  last_slot = at(11, minute: 45)
  var desk = small_desk(), plan = small_desk()
  desk.set_shift(0, morning_shift([lunch, coffee]))
  plan.set_shift(0, morning_shift([lunch, Break { ..coffee, start: last_slot }]))
  desk.set_shift(1, morning_shift([unplaced, unplaced]))
  plan.set_shift(1, morning_shift([lunch, Break { ..lunch, start: last_slot }]))
  expect given_odd_lunches(desk, plan) == [plan.agents[1]]
}

// It starts with no toasts, and gives the warnings that aren't about a lunch.
fn advice_after_suggesting(tab: BrowserTab) -> List<Text> {
  tab.reload()
  tab.click("Suggest breaks")
  warnings = tab.texts(css("[data-kind=warning]")).map(text => text.replace(" ×", ""))
  warnings.filter(text => not text.starts_with(odd_lunch))
}

test "the advice suits someone whose long stretch is over, and who then goes home" with test_tabs {
  set_time_limit(120s)
  tab = open_tab("/")
  for target in ["Amara Okafor", "Remove break 1", "Save"] { tab.click(target) }
  tab.type("Now", "13:00")
  expect advice_after_suggesting(tab)
    == ["Amara Okafor has already worked too long a stretch, so gets no more suggestions today."]

  for target in ["Amara Okafor", "Add a break", "Save"] { tab.click(target) }
  give_rest_of_day_off(tab, "Amara Okafor")
  expect advice_after_suggesting(tab)
    == ["Amara Okafor has no time left for a break. You can remove it in their form."]
}

test "someone with too few rests is told to add one" with test_tabs {
  tab = open_tab("/")
  for target in ["Amara Okafor", "Remove break 3", "Remove break 1", "Save"] { tab.click(target) }
  expect advice_after_suggesting(tab)
    == ["No day fits the rules for Amara Okafor. Try adding a rest, or unpinning a break."]
}

test "a suggestion names those whom it couldn't help, and lets go of a held break" with test_tabs {
  var strict = small_desk()
  strict.rules.longest_stretch = 6
  tab = open_desk(strict)
  tab.click("Bob: Break, 10:15–10:30")
  tab.click("Suggest breaks")
  expect tab.is_visible(
    "No day fits the rules for Cy, Di, Ed. Try adding a rest, or unpinning a break."
  )
  expect tab.count(css(".shade")) == 0
}

test "someone who has already worked too long is left alone, and named" with test_tabs {
  tab = open_desk(late_break_desk(at(12, minute: 15)))
  tab.click("Suggest breaks")
  expect tab.has_text(css("body"), "Ann has already worked too long a stretch")
  expect tab.is_visible("Ann: Break, 15 min, not placed")
}

test "a stretch that was too long still shows once it's over, and that agent gets no star"
    with test_tabs {
  var desk = the_four()
  desk.rules.longest_stretch = 12
  desk.set_shift(0, Shift.keeping_what_fits(office_hours, [
    Break { kind: :coffee, length: 1, start: at(13) },
    Break { kind: :lunch, length: 4, start: at(15) },
  ]))
  desk.set_now(at(14))
  tab = open_desk(desk)
  tab.click("Suggest breaks")
  expect tab.texts(css(".unfinished:first-child > *")) == ["Ann", "No rest 09:00–13:00"]
  expect tab.has_text(css("body"), "Ann, Cy, Di have already worked too long a stretch")
  expect tab.has_text(css("body"), "No day fits the rules for Bob.")
  tab.click("Ann: Lunch, 15:00–16:00")
  expect tab.count(css(".shade")) == 9 and tab.count(css(".is-best")) == 0
}

test "training counts as work left, until the shift is over" with test_tabs {
  (now, advice) = each(
    ("16:15", "No day fits the rules for Rosa Mendez. Try adding a rest, or unpinning a break."),
    ("17:00", "Rosa Mendez has no time left for a break. You can remove it in their form."),
  )
  tab = open_tab("/")
  tab.type("Now", now)
  for target in ["Rosa Mendez", "Add a break", "Save"] { tab.click(target) }
  expect advice_after_suggesting(tab) == [advice]
}

// Words from the advice that someone is due, worked out plainly from README.md.
fn advice_due(desk: Desk, day: Shift) -> Str? {
  var worked = 0, is_too_long = false, was_too_long = false, has_work_left = false
  for slot in day.hours.from..day.hours.to {
    is_past = slot < (desk.now else 0)
    worked = if day.is_resting(slot) { 0 } else { worked + 1 }
    if worked > 0 and not is_past { has_work_left = true }
    if worked > desk.rules.longest_stretch {
      is_too_long = true
      if is_past { was_too_long = true }
    }
  }

  has_break_to_place = day.time_off != day.hours and day.breaks.any(item => item.start is none)
  if has_break_to_place and not has_work_left { return "no time left" }
  if was_too_long { return "already worked" }
  if has_break_to_place or is_too_long { "Try adding a rest" } else { none }
}

fn expect_due(advice: [Text], desk: Desk) {
  for agent in desk.agents {
    said = advice.filter(text => text.contains(agent.name))
    match advice_due(desk, agent.shift) {
      some(words) => expect said.size == 1 and said[0].contains(words)
      none => expect said.is_empty()
    }
  }
}

type NineToNoon = Int where 36 <= it <= 48

test "everyone whom no day fits gets just the advice that they're due" (
  seed: u32,
  now: NineToNoon?,
) {
  var desk = replanned_desk(seed)
  desk.set_now(now)
  plan = suggest_breaks(desk)
  expect_due(advice_for(plan), plan)
}

test "the page gives that advice, however many kinds there are at once" with test_tabs {
  var desk = replanned_desk(u32(each(0..3)))
  desk.set_now(each(none, some(morning.from + 5), some(morning.from + 9), some(morning.to)))
  tab = open_desk(desk)
  advice = advice_after_suggesting(tab)
  expect_due(advice, saved_desk(tab))
}

// Ann and Bob have worked since 09:00, and each has a break to place.
fn advice_at(now: Time) -> Text {
  due: List<Break> = [Break { kind: :coffee, length: 1 }]
  var desk = office_desk([due, due], _ => 1)
  desk.set_now(now)
  advice_for(desk).join(" | ")
}

test advice_at {
  at(12)             => "No day fits the rules for Ann, Bob. Try adding a rest, or unpinning a break."
  at(12, minute: 15) => "Ann, Bob have already worked too long a stretch, so get no more suggestions today."
  at(16, minute: 45) => "Ann, Bob have already worked too long a stretch, so get no more suggestions today."
  at(17)             => "Ann, Bob have no time left for a break. You can remove it in their form."
}
