// Suggest breaks and the star, against trying every choice.
import ./alternatives { BreakRef, for_break, star }
import ./desk { Desk, Rules }
import ./fixtures { drawn_desk, morning, multiply_calls, replanned_desk }
import ./model { may_be_given, merit, must_stay, shortfall, standing }
import ./shift { Break, Shift }
import ./suggest { suggest_breaks }

fn each_kind_of_desk(seed: u32) -> List<Desk> {
  [
    drawn_desk(seed),
    drawn_desk(seed, has_fractions: true),
    replanned_desk(seed),
    swamped(drawn_desk(seed)),
    swamped(replanned_desk(seed)),
  ]
}

// Most slots are overloaded whoever is on, so that many days tie for the least overload.
fn swamped(take desk: Desk) -> Desk {
  multiply_calls(edit desk, 10)
  desk
}

fn every_start(desk: Desk, day: Shift, item: Size) -> List<Shift> {
  if must_stay(desk, day, day.breaks[item]) { return [] }
  List
    .filled_by(12, offset => morning.from + offset)
    .filter_map(start => day.with_start(item, start))
    .filter(moved => may_be_given(desk, moved, moved.breaks[item]))
}

fn every_day(desk: Desk, day: Shift) -> List<Shift> {
  var bare = copy day
  for i, item in day.breaks {
    if item.is_pinned or must_stay(desk, day, item) { continue }
    bare = bare.with_start(i, none) else panic("unplacing needs no room")
  }

  var days: List<Shift> = [bare]
  for i, item in bare.breaks {
    if item.start is none {
      days = days.flat_map(partial => every_start(desk, partial, i))
    }
  }

  days
}

// Those of `days` that may be suggested. `present` may stay only if it's one of them.
fn choices(rules: Rules, days: [Shift], present: Shift) -> List<Shift> {
  rested = days.filter(day => day.long_stretches(rules.longest_stretch).is_empty())
  closest = rested.map(day => shortfall(rules, day, 4)).min()
  rested.filter(day => day == present or shortfall(rules, day, 4) == closest)
}

test "after Suggest breaks, each agent has one of their choices, and none is better" (seed: u32) {
  desk = each_kind_of_desk(seed)[each(0..5)]
  plan = suggest_breaks(desk)
  for index, agent in desk.agents {
    given = plan.agents[index].shift
    days = choices(desk.rules, every_day(desk, agent.shift), agent.shift)
    match days.map(day => standing(plan, index, day, agent.shift)).min() {
      some(least) => expect days.has(given) and standing(plan, index, given, agent.shift) == least
      none => expect given == agent.shift
    }
  }
}

test "the star is the best of a break's choices, and the earliest in a tie" (seed: u32) {
  desk = each_kind_of_desk(seed)[each(0..5)]
  for index, agent in desk.agents {
    for item in 0..agent.shift.breaks.size {
      days = choices(desk.rules, every_start(desk, agent.shift, item), agent.shift)
      held = BreakRef { agent: index, item }
      expect star(desk, held, for_break(desk, held))?.shift
        == days.min_by(day => merit(desk, index, day))
    }
  }
}
