// What it costs callers when an agent is away from the phones.
import ./clock { Span }
import ./desk { Desk }
import ./outlook { Estimate }
import ./shift { Shift }

// Costs compare by `overload` first, so no saving in waiting is ever worth more overload.
// `overload` is work that can't be done, and `waiting` is all callers' milliseconds added up.
// `lateness` is the part of that waiting which is beyond the line's target.
pub data Cost { overload: Int = 0, lateness: Int = 0, waiting: Int = 0 }
Cost is Ordered

pub fn Cost.plus(self, other: Cost) -> Cost {
  Cost {
    overload: @overload + other.overload,
    lateness: @lateness + other.lateness,
    waiting: @waiting + other.waiting,
  }
}

pub fn Cost.minus(self, other: Cost) -> Cost {
  Cost {
    overload: @overload - other.overload,
    lateness: @lateness - other.lateness,
    waiting: @waiting - other.waiting,
  }
}

pub fn cost_of(estimate: Estimate) -> Cost {
  match estimate.wait {
    :no_calls => Cost {}
    :average(milliseconds) => Cost {
      lateness: estimate.demand.calls * max(0, milliseconds - estimate.target_seconds * 1000),
      waiting: estimate.demand.calls * milliseconds,
    }
    // A line that's exactly full has no excess, but still has to cost something.
    :overloaded => Cost { overload: estimate.demand.excess(estimate.agents) + 1 }
  }
}

// For each slot of one agent's shift, their line without them and with them, and the difference.
pub type Absences {
  hours: Span,
  away: List<Estimate> = [],
  present: List<Estimate> = [],
  costs: List<Cost> = [],
}

pub fn Absences.new(desk: Desk, agent_index: Size) -> Absences {
  agent = desk.agents[agent_index]
  var absences = Absences { hours: agent.shift.hours }
  for slot in agent.shift.hours.from..agent.shift.hours.to {
    index = desk.line_index(agent.post_at(slot))
    line = desk.lines[index]
    others = desk.headcounts(slot)[index] - (if agent.shift.is_on_phones(slot) { 1 } else { 0 })
    away = Estimate(line.demand(slot, desk.volume), others, line.target_seconds)
    present = Estimate(away.demand, others + 1, line.target_seconds)
    absences.costs.push(cost_of(away).minus(cost_of(present)))
    absences.away.push(away)
    absences.present.push(present)
  }

  absences
}

pub fn Absences.during(self, span: Span) -> [Estimate] {
  @away[span.from - @hours.from..span.to - @hours.from]
}

pub fn Absences.cost(self, span: Span) -> Cost {
  var total = Cost {}
  for slot in span.from..span.to { total = total.plus(@costs[slot - @hours.from]) }
  total
}

// The whole cost on the agent's line through their shift, if they work this day.
pub fn Absences.day_cost(self, day: Shift) -> Cost {
  var total = Cost {}
  for i in 0..@hours.length() {
    estimate = if day.is_on_phones(@hours.from + i) { @present[i] } else { @away[i] }
    total = total.plus(cost_of(estimate))
  }

  total
}
