import ./agent { Agent, Loan }
import ./alternatives { BreakRef, best, for_break }
import ./clock { Span }
import ./desk { Rules }
import ./erlang { CallCount, Demand }
import ./fixtures { Offset, Small, give_time_off, mail, maps, morning, set_calls, small_desk }
import ./outlook { Estimate, estimates, summarize }
import ./risks { find_risks }
import ./shift { Break, Kind, Shift }
import ./suggest { suggest_breaks }

data Placed { kind: Kind, length: Small, offset: Offset }

data Drawn {
  days: [[Placed; 2]; 5],
  lent_from: Offset,
  spacing: Small,
  margin: Offset,
  may_be_late: Bool,
}

// A desk with every break placed, and no room for one more call in any slot. Nearly any move does
// harm there.
fn Drawn.as_desk(self) -> Desk {
  var desk = small_desk()
  desk.rules = Rules { shortest_stretch: @spacing, lunch_margin: @margin + 1 }
  loan = Loan { line: mail, span: Span { from: morning.from + @lent_from, to: morning.to } }
  desk.put_agent(Agent { ..desk.agents[3], loans: [loan] })
  for index, day in @days { desk.set_shift(index, placed_shift(day)) }

  for index, line in [mail, maps] {
    for slot, estimate in estimates(desk, index) {
      set_calls(edit desk, line, slot, @most_calls(estimate))
    }
  }

  desk
}

fn placed_shift(day: [Placed]) -> Shift {
  breaks =
    day.map(it => Break { kind: it.kind, length: it.length, start: morning.from + it.offset })
  fitting = Shift.keeping_what_fits(morning, breaks).breaks.filter(it => it.start is not none)
  Shift.keeping_what_fits(morning, fitting)
}

fn Drawn.most_calls(self, slot: Estimate) -> CallCount {
  var calls: CallCount = 0
  loop {
    busier = Estimate(Demand { ..slot.demand, calls: calls + 1 }, slot.agents, slot.target_seconds)
    if busier.status() == :overloaded or (busier.status() == :late and not @may_be_late) {
      return calls
    }

    calls += 1
  }
}

fn Drawn.still_copes(self, desk: Desk) -> Bool {
  summarize(desk).overloaded_slots == 0 and (@may_be_late or find_risks(desk).is_empty())
}

test "Suggest breaks does no harm to a desk that only just copes" (drawn: Drawn) {
  desk = drawn.as_desk()
  expect drawn.still_copes(desk)
  expect drawn.still_copes(suggest_breaks(desk))
}

test "nor does it from Now onward, with time off, an overload behind and a day past mending" (
  drawn: Drawn,
  now: Offset,
  off: Offset,
) {
  var desk = drawn.as_desk()
  desk.set_now(morning.from + now)
  give_time_off(edit desk, 0, morning.from + off, min(morning.to, morning.from + off + 3))
  give_time_off(edit desk, 1, morning.from + now, morning.to)

  // Bob has no time left for any break that's unplaced, and Ann's are dropped.
  ann = copy desk.agents[0].shift
  desk.set_shift(0, ann.with_only(item => item.start is not none))
  for index, line in [mail, maps] {
    for slot, estimate in estimates(desk, index) {
      calls: CallCount = if slot < desk.time_now() { 99 } else { drawn.most_calls(estimate) }
      set_calls(edit desk, line, slot, calls)
    }
  }

  expect drawn.still_copes(desk)
  expect drawn.still_copes(suggest_breaks(desk))
}

test "no star does harm to a desk that only just copes" (drawn: Drawn) {
  desk = drawn.as_desk()
  for index, agent in desk.agents {
    for item in 0..agent.shift.breaks.size {
      star = best(for_break(desk, BreakRef { agent: index, item }), desk.rules.longest_stretch)
      expect star is some(option) and drawn.still_copes(desk.with_shift(index, option.shift))
    }
  }
}
