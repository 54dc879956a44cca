// What a plan means for callers: the wait in each slot, and over the rest of the day.
import ./clock { slots_per_day }
import ./desk { Desk }
import ./erlang { Demand, Volume, Wait }
import ./line { Line, TargetSeconds }

pub type Status = fine | late | overloaded

// One line in one slot.
pub type Estimate {
  pub readonly demand: Demand,
  pub readonly agents: Size,
  pub readonly target_seconds: TargetSeconds,
  pub readonly wait: Wait,
}
  claim @wait == @demand.wait(@agents)
  claim (@wait is :no_calls) == (@demand.calls == 0)

pub fn Estimate.new(demand: Demand, agents: Size, target_seconds: TargetSeconds) -> Estimate {
  Estimate { demand, agents, target_seconds, wait: demand.wait(agents) }
}

pub fn Estimate.status(self) -> Status {
  claim (result == :overloaded) == (@wait is :overloaded)
  claim (result == :late)
    == (@wait is :average(milliseconds) and milliseconds > @target_seconds * 1000)

  if @wait is :overloaded {
    :overloaded
  } else if @wait.meets(@target_seconds) {
    :fine
  } else {
    :late
  }
}

pub fn Estimate.agents_needed(self) -> Size { @demand.agents_needed(@target_seconds) }

// A line in a slot, as the board shows it.
pub spec fn estimate_of(desk: Desk, line: Line, slot: Int) -> Estimate? {
  estimate_with(line, slot, desk.volume, desk.answering(line.id, slot))
}

pub spec fn status_of(desk: Desk, line: Line, slot: Int) -> Status? {
  estimate_of(desk, line, slot)?.status()
}

pub spec fn wait_of(desk: Desk, line: Line, slot: Int) -> Wait? {
  estimate_of(desk, line, slot)?.wait
}

// It's none only for a slot or a number of agents that no estimate can have.
pub spec fn estimate_with(line: Line, slot: Int, volume: Volume, agents: Int) -> Estimate? {
  opaque
  demand = Demand { calls: try line.calls.get(slot), call_seconds: line.call_seconds, volume }
  count = try Size.of(agents)
  if not (Estimate(demand, count, line.target_seconds) returns _) { return none }
  Estimate(demand, count, line.target_seconds)
}

// This and the next are about Now onward.
pub spec fn has_no_overload(desk: Desk) -> Bool {
  opaque
  every line in desk.lines {
    every slot in desk.time_now()..slots_per_day { status_of(desk, line, slot) != :overloaded }
  }
}

pub spec fn has_no_risk(desk: Desk) -> Bool {
  opaque
  every line in desk.lines {
    every slot in desk.time_now()..slots_per_day { status_of(desk, line, slot) == :fine }
  }
}

// The board draws only the desk's hours, and there's never any trouble outside them.
pub proof fn no_trouble_is_off_the_board(desk: Desk, index: Size, slot: Size) {
  require index < desk.lines.size and slot < slots_per_day
  claim if estimates(desk, index) returns slots {
    desk.hours().has(slot) or slots[slot].status() == :fine
  }
}

pub spec fn day_of(desk: Desk, line: Line) -> [Estimate] {
  range_list(0, slots_per_day).filter_map(slot => estimate_of(desk, line, slot))
}

spec fn board_ahead(desk: Desk) -> [Estimate] {
  desk.lines.flat_map(
    line => range_list(desk.time_now(), slots_per_day)
      .filter_map(slot => estimate_of(desk, line, slot))
  )
}

// An estimate for each slot of the day, for the line at `index`.
pub fn estimates(desk: Desk, index: Size) -> List<Estimate> {
  claim result.size == slots_per_day
  claim every slot in 0..slots_per_day {
    result[slot].agents == desk.headcounts(slot)[index]
      and result[slot].demand == Demand {
        calls: desk.lines[index].calls[slot],
        call_seconds: desk.lines[index].call_seconds,
        volume: desk.volume,
      }
  }

  claim every slot in 0..slots_per_day {
    result[slot] == estimate_of(desk, desk.lines[index], slot)
  }

  claim identical(result, day_of(desk, desk.lines[index]))

  line = desk.lines[index]
  List.filled_by(slots_per_day, slot => {
    Estimate(line.demand(slot, desk.volume), desk.headcounts(slot)[index], line.target_seconds)
  })
}

// The milliseconds of all the callers who really come in a slot, added up and rounded up.
pub spec fn waiting_in(slot: Estimate) -> Int {
  (weighted_wait(slot) * slot.demand.volume).ceil_div(100 * 100)
}

// In hundredths of a call.
spec fn weight(slot: Estimate) -> Int { slot.demand.calls.units }

spec fn weighted_wait(slot: Estimate) -> Int {
  if slot.wait is :average(milliseconds) { weight(slot) * milliseconds } else { 0 }
}

// Each caller waits their slot's average, and the answer is rounded up. The volume is the same in
// every slot of a desk, so the forecast gives each slot its share of the callers.
spec fn is_average_of(wait: Wait, slots: [Estimate]) -> Bool {
  if slots.any(slot => slot.wait is :overloaded) { return wait is :overloaded }
  callers = slots.sum(weight)
  if callers <= 0 { return wait is :no_calls }
  wait is :average(milliseconds) and milliseconds == slots.sum(weighted_wait).ceil_div(callers)
}

// The average over every caller. An average that left out the overloaded slots would be a
// reassuring one, so a single overload makes the whole of it overloaded.
pub fn average_wait(slots: [Estimate]) -> Wait {
  claim (result is :overloaded) == slots.any(slot => slot.wait is :overloaded)
  claim is_average_of(result, slots)

  // A line that's all but full has a wait so long that its sum may not fit in an Int.
  var calls = 0, waiting: i128 = 0
  for done, slot in slots {
    invariant calls == slots[..done].sum(weight) and waiting == slots[..done].sum(weighted_wait)

    match slot.wait {
      :overloaded => return :overloaded
      :no_calls => {}
      :average(milliseconds) => {
        calls += slot.demand.calls.units
        waiting += i128(slot.demand.calls.units) * milliseconds
      }
    }
  }

  if calls == 0 { :no_calls } else { :average(Int(waiting.div_round(calls, :ceiling) else never)) }
}

pub fn worse_wait(first: Wait, second: Wait) -> Wait {
  claim (result is :overloaded) == (first is :overloaded or second is :overloaded)

  match (first, second) {
    (:overloaded, _) | (_, :overloaded) => :overloaded
    (:average(one), :average(other)) => :average(max(one, other))
    (:no_calls, _) => second
    (_, :no_calls) => first
  }
}

pub spec fn is_worst_of(wait: Wait, slots: [Estimate]) -> Bool {
  every slot in slots { slot.wait.is_at_most(wait) }
    and if slots.is_empty() {
      wait is :no_calls
    } else {
      any slot in slots { slot.wait == wait }
    }
}

pub fn worst_wait(slots: [Estimate]) -> Wait {
  claim (result is :overloaded) == slots.any(slot => slot.wait is :overloaded)
  claim is_worst_of(result, slots)

  var worst = Wait.no_calls
  for slot in slots { worst = worse_wait(worst, slot.wait) }
  worst
}

// The figures for every line together, from Now onward. A slot counts once for each line that's in
// trouble in it.
pub data Summary { average: Wait, worst: Wait, late_slots: Size, overloaded_slots: Size }

pub fn summarize(desk: Desk) -> Summary {
  claim (result.average is :overloaded) == (result.overloaded_slots > 0)
  claim (result.worst is :overloaded) == (result.overloaded_slots > 0)

  // Each figure takes in every slot of every line, except those that are past.
  claim is_average_of(result.average, board_ahead(desk))
  claim is_worst_of(result.worst, board_ahead(desk))
  claim result.late_slots == board_ahead(desk).count(slot => slot.status() == :late)
  claim result.overloaded_slots == board_ahead(desk).count(slot => slot.status() == :overloaded)

  // From the lead's side: the figures are reassuring only if all of the board is.
  claim (result.overloaded_slots == 0) == has_no_overload(desk)
  claim (result.overloaded_slots == 0 and result.late_slots == 0) == has_no_risk(desk)

  slots = estimates_ahead(desk)
  Summary {
    average: average_wait(slots),
    worst: worst_wait(slots),
    late_slots: slots.count(slot => slot.status() == :late),
    overloaded_slots: slots.count(slot => slot.wait is :overloaded),
  }
}

fn estimates_ahead(desk: Desk) -> List<Estimate> {
  claim identical(result, board_ahead(desk))
  claim has_no_overload(desk) == every slot in result { slot.status() != :overloaded }
  claim has_no_risk(desk) == every slot in result { slot.status() == :fine }

  var slots = List<Estimate>()
  for index in 0..desk.lines.size { slots.extend(estimates(desk, index)[desk.time_now()..]) }
  slots
}
