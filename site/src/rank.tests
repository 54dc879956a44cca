// Suggest breaks and the star, against trying every choice.
import ./alternatives { BreakRef, best, for_break }
import ./desk { Desk, Rules }
import ./fixtures { drawn_desk, morning }
import ./model { Merit, breaks_moved, merit, shortfall }
import ./shift { Break, Shift }
import ./suggest { suggest_breaks }

fn every_start(day: Shift, item: Size) -> List<Shift> {
  List
    .filled_by(12, offset => morning.from + offset)
    .filter_map(start => day.with_start(item, start))
}

fn every_day(day: Shift) -> List<Shift> {
  pins = day.breaks.map(item => Break { ..item, start: item.pinned_start() })
  var days: List<Shift> = [Shift.keeping_what_fits(morning, pins)]
  for i, item in pins {
    if item.start is none { days = days.flat_map(partial => every_start(partial, i)) }
  }

  days
}

// Those of `days` that may be suggested. `present` may stay only if it's one of them.
fn choices(rules: Rules, days: [Shift], present: Shift) -> List<Shift> {
  rested = days.filter(day => day.long_stretches(rules.longest_stretch).is_empty())
  closest = rested.map(day => shortfall(rules, day, 4)).min()
  rested.filter(day => day == present or shortfall(rules, day, 4) == closest)
}

// In a tie, the better day is the one that moves fewer of the breaks that the lead had.
fn standing(plan: Desk, agent: Size, day: Shift, original: Shift) -> (Merit, Int) {
  (merit(plan, agent, day), breaks_moved(original, day))
}

test "after Suggest breaks, each agent has one of their choices, and none is better" (seed: u32) {
  desk = drawn_desk(seed, has_fractions: each(false, true))
  plan = suggest_breaks(desk)
  for index, agent in desk.agents {
    given = plan.agents[index].shift
    days = choices(desk.rules, every_day(agent.shift), agent.shift)
    match days.map(day => standing(plan, index, day, agent.shift)).min() {
      some(least) => expect days.has(given) and standing(plan, index, given, agent.shift) == least
      none => expect given == agent.shift
    }
  }
}

test "the star is the best of a break's choices, and the earliest in a tie" (seed: u32) {
  desk = drawn_desk(seed, has_fractions: each(false, true))
  for index, agent in desk.agents {
    for item in 0..agent.shift.breaks.size {
      days = choices(desk.rules, every_start(agent.shift, item), agent.shift)
      star = best(for_break(desk, BreakRef { agent: index, item }), desk.rules.longest_stretch)
      expect star?.shift == days.min_by(day => merit(desk, index, day))
    }
  }
}
