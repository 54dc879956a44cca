// What it costs callers when an agent is away from the phones.
import ./clock { Span, Time }
import ./desk { Desk }
import ./erlang { work_per_second }
import ./line { Line }
import ./outlook { Estimate, estimate_of, estimate_with, waiting_in }
import ./shift { Shift }
import ./agent { Agent }

// Costs compare by `overload` first, so no saving in waiting is ever worth more overload.
// `overload` is work that can't be done, and `deserted` counts slots with calls and no agent.
// `waiting` is all callers' milliseconds added up. `lateness` is the part of that waiting which is
// beyond the line's target.
pub data Cost { overload: Int = 0, deserted: Int = 0, lateness: Int = 0, waiting: Int = 0 }
Cost is Ordered

pub fn Cost.plus(self, other: Cost) -> Cost {
  Cost {
    overload: @overload + other.overload,
    deserted: @deserted + other.deserted,
    lateness: @lateness + other.lateness,
    waiting: @waiting + other.waiting,
  }
}

pub fn Cost.minus(self, other: Cost) -> Cost {
  Cost {
    overload: @overload - other.overload,
    deserted: @deserted - other.deserted,
    lateness: @lateness - other.lateness,
    waiting: @waiting - other.waiting,
  }
}

pub fn cost_of(estimate: Estimate) -> Cost {
  claim result.overload >= 0 and result.lateness >= 0
  claim (result.overload > 0) == (estimate.status() == :overloaded)
  claim result.deserted == if estimate.demand.calls > 0 and estimate.agents == 0 { 1 } else { 0 }
  claim (result.lateness > 0) == (estimate.status() == :late)
  claim result.waiting == waiting_in(estimate)

  match estimate.wait {
    :no_calls => Cost {}
    :average(milliseconds) => Cost {
      lateness: estimate.demand.over_all_callers(
        max(0, milliseconds - estimate.target_seconds * 1000)
      ),
      waiting: estimate.demand.over_all_callers(milliseconds),
    }
    // A line that's exactly full has no excess, so any overload costs a hundredth of a second more.
    :overloaded => Cost {
      overload: estimate.demand.excess(estimate.agents) + work_per_second / 100,
      deserted: if estimate.agents == 0 { 1 } else { 0 },
    }
  }
}

// For each slot of one agent's shift, their line without them and with them, and the difference.
pub type Absences {
  hours: Span,
  away: List<Estimate> = [],
  present: List<Estimate> = [],
  costs: List<Cost> = [],
}

pub fn Absences.new(desk: Desk, agent_index: Size) -> Absences {
  claim result.describes(desk, agent_index)
  claim result.prices(desk, agent_index)

  agent = desk.agents[agent_index]
  var absences = Absences { hours: agent.shift.hours }
  for slot in agent.shift.hours.from..agent.shift.hours.to {
    invariant absences.hours == agent.shift.hours

    index = desk.line_index(agent.post_at(slot))
    line = desk.lines[index]
    others = desk.headcounts(slot)[index] - (if agent.shift.is_on_phones(slot) { 1 } else { 0 })
    away = Estimate(line.demand(slot, desk.volume), others, line.target_seconds)
    present = Estimate(away.demand, others + 1, line.target_seconds)
    prove desk.headcounts(slot)[index] == desk.answering(line.id, slot)
    prove away == estimate_with(line, slot, desk.volume, others)
    prove present == estimate_with(line, slot, desk.volume, others + 1)
    prove waiting_added(desk, agent, slot) == waiting_in(away) - waiting_in(present)
    absences.costs.push(cost_of(away).minus(cost_of(present)))
    absences.away.push(away)
    absences.present.push(present)
  }

  absences
}

// The estimates are those that the board would show, with the agent away and present.
pub spec fn Absences.describes(self, desk: Desk, agent: Size) -> Bool {
  @hours == desk.agents[agent].shift.hours
    and @away.size == @hours.length()
    and @present.size == @hours.length()
    and every slot in @hours.from..@hours.to {
      is_own_line(@away[slot - @hours.from], desk, agent, slot, 0)
        and is_own_line(@present[slot - @hours.from], desk, agent, slot, 1)
    }
}

// `estimate` is of the agent's line in a slot, with the agent counted `times` times.
spec fn is_own_line(estimate: Estimate, desk: Desk, agent: Size, slot: Time, times: Int) -> Bool {
  post = desk.agents[agent].post_at(slot)
  counted = if desk.agents[agent].shift.is_on_phones(slot) { 1 } else { 0 }
  any line in desk.lines {
    line.id == post
      and estimate
        == estimate_with(line, slot, desk.volume, desk.answering(post, slot) - counted + times)
  }
}

pub spec fn Absences.prices(self, desk: Desk, agent: Size) -> Bool {
  @costs.size == @hours.length() and every slot in @hours.from..@hours.to {
    @waiting_at(slot) == waiting_added(desk, desk.agents[agent], slot)
  }
}

spec fn Absences.waiting_at(self, slot: Int) -> Int {
  @costs.get(slot - @hours.from)?.waiting else 0
}

// How much longer a slot's callers wait in all if the agent is away, than if they're answering.
// It means nothing if the line is overloaded, and then it isn't shown.
pub spec fn waiting_added(desk: Desk, agent: Agent, slot: Int) -> Int {
  opaque
  time = Time.of(slot) else return 0
  line = desk.lines.first_where(it => it.id == agent.post_at(time)) else return 0
  others = desk.answering(line.id, time) - if agent.shift.is_on_phones(time) { 1 } else { 0 }
  away = estimate_with(line, time, desk.volume, others) else return 0
  present = estimate_with(line, time, desk.volume, others + 1) else return 0
  waiting_in(away) - waiting_in(present)
}

pub fn Absences.during(self, span: Span) -> [Estimate] {
  @away[span.from - @hours.from..span.to - @hours.from]
}

pub fn Absences.cost(self, span: Span) -> Cost {
  claim result.waiting == range_list(span.from, span.to).sum(slot => @waiting_at(slot))

  var total = Cost {}
  for slot in span.from..span.to { total = total.plus(@costs[slot - @hours.from]) }
  total
}

// The agents who stay on the line while this one is away, added over the slots that are overloaded.
pub fn Absences.agents_left(self, span: Span) -> Int {
  @during(span).sum(slot => if slot.wait is :overloaded { Int(slot.agents) } else { 0 })
}

// The agent's line in a slot of their shift, if they work this day.
pub fn Absences.estimate(self, day: Shift, slot: Int) -> Estimate {
  if day.is_on_phones(slot) { @present[slot - @hours.from] } else { @away[slot - @hours.from] }
}

// A new day changes only the line that the agent would answer, and just as their absences say.
pub proof fn absences_foresee_each_change(
  desk: Desk,
  agent: Size,
  absences: Absences,
  day: Shift,
  line: Line,
  slot: Int,
) {
  require agent < desk.agents.size and day.hours == desk.agents[agent].shift.hours
  require day.suits_time_off(desk.time_now())
  require absences.describes(desk, agent) and desk.lines.has(line)

  spec shown = estimate_of(desk.with_shift(agent, day), line, slot)
  claim if day.hours.has(slot) and line.id == desk.agents[agent].post_at(slot) {
    shown == absences.estimate(day, slot)
  } else {
    shown == estimate_of(desk, line, slot)
  }
}
