// What it costs callers when an agent is away from the phones.
import ./clock { Span }
import ./desk { Desk }
import ./outlook { Estimate }

// Costs compare by `overload` first, so no saving in waiting is ever worth more overload.
// `overload` is work that can't be done, and `waiting` is all callers' milliseconds added up.
pub data Cost { overload: Int = 0, waiting: Int = 0 }
Cost is Ordered

pub fn Cost.plus(self, other: Cost) -> Cost {
  Cost { overload: @overload + other.overload, waiting: @waiting + other.waiting }
}

pub fn Cost.minus(self, other: Cost) -> Cost {
  Cost { overload: @overload - other.overload, waiting: @waiting - other.waiting }
}

pub fn cost_of(estimate: Estimate) -> Cost {
  match estimate.wait {
    :no_calls => Cost {}
    :average(milliseconds) => Cost { waiting: estimate.demand.calls * milliseconds }
    // A line that's exactly full has no excess, but still has to cost something.
    :overloaded => Cost { overload: estimate.demand.excess(estimate.agents) + 1 }
  }
}

// For each slot of one agent's shift, their line as it would be without them, and what that adds.
pub type Absences { hours: Span, estimates: List<Estimate> = [], costs: List<Cost> = [] }

pub fn Absences.new(desk: Desk, agent_index: Size) -> Absences {
  agent = desk.agents[agent_index]
  var absences = Absences { hours: agent.shift.hours }
  for slot in agent.shift.hours.from..agent.shift.hours.to {
    index = desk.line_index(agent.post_at(slot))
    line = desk.lines[index]
    others = desk.headcounts(slot)[index] - (if agent.shift.is_on_phones(slot) { 1 } else { 0 })
    away = Estimate(line.demand(slot, desk.volume), others, line.target_seconds)
    present = Estimate(away.demand, others + 1, line.target_seconds)
    absences.costs.push(cost_of(away).minus(cost_of(present)))
    absences.estimates.push(away)
  }

  absences
}

pub fn Absences.during(self, span: Span) -> [Estimate] {
  @estimates[span.from - @hours.from..span.to - @hours.from]
}

pub fn Absences.cost(self, span: Span) -> Cost {
  var total = Cost {}
  for slot in span.from..span.to { total = total.plus(@costs[slot - @hours.from]) }
  total
}
