import ./clock { Span, at }
import ./erlang { CallCount }
import ./line { Line, typical_day }
import ./fixtures {
  breaks_due, give_time_off, late_break_desk, long_rush, morning_shift, office_desk, office_hours,
  paired_desk, rush_desk, short_rush, small_desk,
}
import ./model { merit, shortfall }
import ./outlook { summarize }
import ./report { Report }
import ./risks { find_risks }
import ./sample { sample_desk }

test "suggestions clear the small desk's overload, and place the training" {
  plan = suggest_breaks(small_desk())
  expect plan.agents.all(agent => agent.shift.unplaced_count() == 0)

  // There are five slots away from the phones in all, and no two are at once.
  expect (summarize(plan).overloaded_slots, summarize(plan).late_slots) == (0, 5)
  expect Report(small_desk(), plan).news == "Moved 2 breaks. Undo brings back your plan."
}

test "pinned breaks stay, even in an overload" {
  var desk = small_desk()
  pinned = morning_shift([Break { kind: :lunch, length: 2, start: at(10), is_pinned: true }])
  for index in 0..2 { desk.set_shift(index, pinned) }
  expect summarize(suggest_breaks(desk)).overloaded_slots == 2
}

test "someone whose breaks can't keep to the longest stretch is left alone" {
  var desk = small_desk()
  desk.rules.longest_stretch = 5
  plan = suggest_breaks(desk)

  // Only Ann's lunch is long enough, and only in the very middle of her shift.
  expect plan.agents[0].shift.breaks[0].start == at(10, minute: 15)
  expect plan.agents[1..] == desk.agents[1..]
}

test "suggestions clear the sample's overloads, and a second try changes nothing" {
  plan = suggest_breaks(sample_desk())
  expect summarize(sample_desk()).overloaded_slots > 0
  expect summarize(plan).overloaded_slots == 0
  expect suggest_breaks(plan) == plan
}

expect suggest_breaks(Desk()) == Desk()

fn lunches(desk: Desk) -> List<Span> {
  breaks = desk.agents.flat_map(agent => agent.shift.breaks)
  breaks.filter(item => item.kind == :lunch).filter_map(item => item.span())
}

test "lunches spread by up to an hour to avoid an overload" {
  plan = suggest_breaks(paired_desk(12, is_placed: false))
  expect plan.agents.all(agent => agent.shift.unplaced_count() == 0)
  expect lunches(plan).all(lunch => lunch.from >= at(11) and lunch.to <= at(15))
  expect summarize(plan).overloaded_slots == 0
}

test "lunches are well spaced if the line can still meet its target" {
  plan = suggest_breaks(paired_desk(6))
  expect lunches(plan).all(lunch => lunch.from >= at(12) and lunch.to <= at(14))
  expect find_risks(plan).is_empty()
}

test "a lunch that's clear of the rush stays, however it's spaced" {
  desk =
    each(rush_desk(short_rush, at(11)), rush_desk(short_rush, at(14)), rush_desk(long_rush, at(10)))
  expect suggest_breaks(desk) == desk and summarize(desk).overloaded_slots == 0
}

test "a lunch leaves the rush unless it's pinned" {
  plan = suggest_breaks(rush_desk(short_rush, at(12)))
  expect [at(11), at(14)].has(lunches(plan)[0].from) and summarize(plan).overloaded_slots == 0

  pinned = rush_desk(short_rush, at(12), is_pinned: true)
  expect suggest_breaks(pinned) == pinned and summarize(pinned).overloaded_slots == 4
}

test "a lunch gives way by no more than an hour, and not at all if that doesn't help" {
  plan = suggest_breaks(rush_desk(long_rush, none))
  expect short_rush.contains(lunches(plan)[0]) and summarize(plan).overloaded_slots == 4
}

test "placing a second break doesn't move a like one that's as good where it is" {
  placed = Break { kind: :coffee, length: 1, start: at(9, minute: 30) }
  var desk = small_desk()
  desk.set_shift(2, morning_shift([placed, Break { ..placed, start: none }]))
  desk.set_shift(1, morning_shift([]))
  expect suggest_breaks(desk).agents[2].shift.breaks[0] == placed
}

test "each break that's moved on the sample desk would be worse where it was" {
  desk = sample_desk()
  plan = suggest_breaks(desk)
  for index, agent in desk.agents {
    given = plan.agents[index].shift
    for i, item in agent.shift.breaks {
      put_back = given.with_start(i, item.start) else continue
      if put_back == given or not put_back.is_complete(desk.rules.longest_stretch) { continue }
      expect shortfall(desk.rules, put_back, 4) > shortfall(desk.rules, given, 4)
        or merit(plan, index, put_back) > merit(plan, index, given)
    }
  }
}

type QuietTotal = CallCount where 0.32 <= it <= 50

test "two agents on a quiet line are never both away" (total: QuietTotal) {
  var desk = office_desk([breaks_due, breaks_due], _ => 0)
  desk.put_line(Line { ..desk.lines[0], calls: typical_day(total, office_hours) })
  plan = suggest_breaks(desk)
  expect plan.agents.all(agent => agent.shift.unplaced_count() == 0)
  for slot in office_hours.from..office_hours.to { expect plan.headcounts(slot)[0] > 0 }
}

test "work before Now counts toward a stretch" {
  expect suggest_breaks(late_break_desk(at(11, minute: 30))).agents[0].shift.breaks[0].start
    == at(11, minute: 45)
  too_late = late_break_desk(at(12, minute: 15))
  expect suggest_breaks(too_late) == too_late
}

test "time off is a rest, for both the longest and the shortest stretch" {
  var desk = late_break_desk(at(12, minute: 15))
  give_time_off(edit desk, 0, at(10), at(10, minute: 30))
  start = suggest_breaks(desk).agents[0].shift.breaks[0].start
  expect start is some(time) and at(12, minute: 15) <= time <= at(12, minute: 45)
}

test "once Now is set, no break moves just for spacing or a shorter wait" {
  var desk = paired_desk(6)
  expect suggest_breaks(desk) != desk
  desk.set_now(each(at(0), at(9), at(12)))
  expect suggest_breaks(desk) == desk
}

test "whoever on the sample goes home at noon, the morning isn't rewritten" {
  var desk = sample_desk()
  agent = copy desk.agents[each(0..20)]
  hours = Span { from: agent.shift.hours.from, to: at(12) }
  desk.put_agent(Agent { ..agent, shift: Shift.keeping_what_fits(hours, agent.shift.breaks) })
  desk.set_now(at(12))
  plan = suggest_breaks(desk)
  expect plan != desk
  for index, before in desk.agents {
    for slot in 0..at(12) {
      expect plan.agents[index].line_at(slot) == before.line_at(slot)
    }
  }
}
