// What a plan means for callers: the wait in each slot, and over the whole day.
import ./clock { slots_per_day }
import ./desk { Desk }
import ./erlang { Demand, Volume, Wait }
import ./line { Line, TargetSeconds }

pub type Status = fine | late | overloaded

// One line in one slot.
pub type Estimate {
  pub readonly demand: Demand,
  pub readonly agents: Size,
  pub readonly target_seconds: TargetSeconds,
  pub readonly wait: Wait,
}
  claim @wait == @demand.wait(@agents)

pub fn Estimate.new(demand: Demand, agents: Size, target_seconds: TargetSeconds) -> Estimate {
  Estimate { demand, agents, target_seconds, wait: demand.wait(agents) }
}

pub fn Estimate.status(self) -> Status {
  claim (result == :overloaded) == (@wait is :overloaded)
  claim (result == :late)
    == (@wait is :average(milliseconds) and milliseconds > @target_seconds * 1000)

  if @wait is :overloaded {
    :overloaded
  } else if @wait.meets(@target_seconds) {
    :fine
  } else {
    :late
  }
}

pub fn Estimate.agents_needed(self) -> Size { @demand.agents_needed(@target_seconds) }

// A line in a slot, as the board shows it.
pub spec fn estimate_of(desk: Desk, line: Line, slot: Int) -> Estimate? {
  estimate_with(line, slot, desk.volume, desk.answering(line.id, slot))
}

pub spec fn status_of(desk: Desk, line: Line, slot: Int) -> Status? {
  estimate_of(desk, line, slot)?.status()
}

pub spec fn wait_of(desk: Desk, line: Line, slot: Int) -> Wait? {
  estimate_of(desk, line, slot)?.wait
}

// It's none only for a slot or a number of agents that no estimate can have.
pub spec fn estimate_with(line: Line, slot: Int, volume: Volume, agents: Int) -> Estimate? {
  opaque
  demand = Demand { calls: try line.calls.get(slot), call_seconds: line.call_seconds, volume }
  count = try Size.of(agents)
  if not (Estimate(demand, count, line.target_seconds) returns _) { return none }
  Estimate(demand, count, line.target_seconds)
}

// An estimate for each slot of the day, for the line at `index`.
pub fn estimates(desk: Desk, index: Size) -> List<Estimate> {
  claim result.size == slots_per_day
  claim every slot in 0..slots_per_day {
    result[slot].agents == desk.headcounts(slot)[index]
      and result[slot].demand == Demand {
        calls: desk.lines[index].calls[slot],
        call_seconds: desk.lines[index].call_seconds,
        volume: desk.volume,
      }
  }

  claim every slot in 0..slots_per_day {
    result[slot] == estimate_of(desk, desk.lines[index], slot)
  }

  line = desk.lines[index]
  List.filled_by(slots_per_day, slot => {
    Estimate(line.demand(slot, desk.volume), desk.headcounts(slot)[index], line.target_seconds)
  })
}

// The average over every caller. An average that left out the overloaded slots would be a
// reassuring one, so a single overload makes the whole of it overloaded.
pub fn average_wait(slots: [Estimate]) -> Wait {
  claim (result is :overloaded) == slots.any(slot => slot.wait is :overloaded)

  var calls = 0, waiting = 0
  for slot in slots {
    match slot.wait {
      :overloaded => return :overloaded
      :no_calls => {}
      :average(milliseconds) => {
        calls += slot.demand.calls
        waiting += slot.demand.calls * milliseconds
      }
    }
  }

  if calls == 0 { :no_calls } else { :average(waiting.ceil_div(calls)) }
}

pub fn worse_wait(first: Wait, second: Wait) -> Wait {
  claim (result is :overloaded) == (first is :overloaded or second is :overloaded)

  match (first, second) {
    (:overloaded, _) | (_, :overloaded) => :overloaded
    (:average(one), :average(other)) => :average(max(one, other))
    (:no_calls, _) => second
    (_, :no_calls) => first
  }
}

pub fn worst_wait(slots: [Estimate]) -> Wait {
  claim (result is :overloaded) == slots.any(slot => slot.wait is :overloaded)

  var worst = Wait.no_calls
  for slot in slots { worst = worse_wait(worst, slot.wait) }
  worst
}

// The figures for every line together. A slot counts once for each line that's in trouble in it.
pub data Summary { average: Wait, worst: Wait, late_slots: Size, overloaded_slots: Size }

pub fn summarize(desk: Desk) -> Summary {
  claim (result.average is :overloaded) == (result.overloaded_slots > 0)
  claim (result.worst is :overloaded) == (result.overloaded_slots > 0)

  var slots = List<Estimate>()
  for index in 0..desk.lines.size { slots.append(estimates(desk, index)) }
  Summary {
    average: average_wait(slots),
    worst: worst_wait(slots),
    late_slots: slots.count(slot => slot.status() == :late),
    overloaded_slots: slots.count(slot => slot.wait is :overloaded),
  }
}
