import ./clock { at }
import ./fixtures { morning_shift, small_desk }
import ./outlook { summarize }
import ./sample { sample_desk }

test "suggestions clear the small desk's overload, and place the training" {
  plan = suggest_breaks(small_desk())
  expect plan.agents.all(agent => agent.shift.unplaced_count() == 0)

  // There are five slots away from the phones in all, and no two are at once.
  expect (summarize(plan).overloaded_slots, summarize(plan).late_slots) == (0, 5)
  expect count_moves(small_desk(), plan) == 2
}

test "pinned breaks stay, even in an overload" {
  var desk = small_desk()
  pinned = morning_shift([Break { kind: :lunch, length: 2, start: at(10), is_pinned: true }])
  for index in 0..2 { desk.set_shift(index, pinned) }
  expect summarize(suggest_breaks(desk)).overloaded_slots == 2
}

test "someone whose breaks can't keep to the longest stretch is left alone" {
  var desk = small_desk()
  desk.rules.longest_stretch = 5
  plan = suggest_breaks(desk)

  // Only Ann's lunch is long enough, and only in the very middle of her shift.
  expect plan.agents[0].shift.breaks[0].start == at(10, minute: 15)
  expect plan.agents[1..] == desk.agents[1..]
}

test "suggestions clear the sample's overloads, and a second try changes nothing" {
  plan = suggest_breaks(sample_desk())
  expect summarize(sample_desk()).overloaded_slots > 0
  expect summarize(plan).overloaded_slots == 0
  expect suggest_breaks(plan) == plan
}

expect suggest_breaks(Desk()) == Desk()
