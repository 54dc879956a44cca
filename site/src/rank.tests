// Suggest breaks and the star, against trying every choice.
import random
import ./agent { Agent, Loan }
import ./alternatives { BreakRef, best, for_break }
import ./clock { Span, Time }
import ./desk { Desk, Rules }
import ./fixtures { mail, morning, small_desk }
import ./model { merit, shortfall }
import ./shift { Break, Kind, Shift }
import ./suggest { suggest_breaks }

// Each agent has two breaks. Some aren't placed, some are pinned, and Di is lent for an hour.
fn drawn_desk(seed: u32) -> Desk {
  var dice = random.new(seed), desk = small_desk()
  desk.rules = Rules {
    longest_stretch: 4 + dice.below(9),
    shortest_stretch: 1 + dice.below(4),
    lunch_margin: 1 + dice.below(10),
  }

  loan = Loan { line: mail, span: Span { from: 40, to: 44 } }
  desk.put_agent(Agent { ..desk.agents[3], loans: [loan] })
  for index in 0..desk.lines.size {
    var line = copy desk.lines[index]
    busiest = 1 + dice.below(6)
    for slot in morning.from..morning.to { line.calls[slot] = dice.below(busiest + 1) }
    desk.put_line(line)
  }

  for index in 0..desk.agents.size {
    var breaks = List<Break>()
    for _ in 0..2 {
      start: Time? = if dice.below(8) == 0 { none } else { morning.from + dice.below(12) }
      kind = Kind.all[dice.below(3)]
      breaks.push(Break { kind, length: 1 + dice.below(2), start, is_pinned: dice.below(8) == 0 })
    }

    desk.set_shift(index, Shift.keeping_what_fits(morning, breaks))
  }

  desk
}

fn every_start(day: Shift, item: Size) -> List<Shift> {
  List
    .filled_by(12, offset => morning.from + offset)
    .filter_map(start => day.with_start(item, start))
}

fn every_day(day: Shift) -> List<Shift> {
  pins = day.breaks.map(item => Break { ..item, start: item.pinned_start() })
  var days: List<Shift> = [Shift.keeping_what_fits(morning, pins)]
  for i, item in pins {
    if item.start is none { days = days.flat_map(partial => every_start(partial, i)) }
  }

  days
}

// Those of `days` that may be suggested. `present` may stay only if it's one of them.
fn choices(rules: Rules, days: [Shift], present: Shift) -> List<Shift> {
  rested = days.filter(day => day.long_stretches(rules.longest_stretch).is_empty())
  closest = rested.map(day => shortfall(rules, day, 4)).min()
  rested.filter(day => day == present or shortfall(rules, day, 4) == closest)
}

test "after Suggest breaks, each agent has one of their choices, and none is better" (seed: u32) {
  desk = drawn_desk(seed)
  plan = suggest_breaks(desk)
  for index, agent in desk.agents {
    given = plan.agents[index].shift
    days = choices(desk.rules, every_day(agent.shift), agent.shift)
    match days.map(day => merit(plan, index, day)).min() {
      some(least) => expect days.has(given) and merit(plan, index, given) == least
      none => expect given == agent.shift
    }
  }
}

test "the star is the best of a break's choices, and the earliest in a tie" (seed: u32) {
  desk = drawn_desk(seed)
  for index, agent in desk.agents {
    for item in 0..agent.shift.breaks.size {
      days = choices(desk.rules, every_start(agent.shift, item), agent.shift)
      star = best(for_break(desk, BreakRef { agent: index, item }), desk.rules.longest_stretch)
      expect star?.shift == days.min_by(day => merit(desk, index, day))
    }
  }
}
