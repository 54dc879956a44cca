// Suggests a place for every break. The planner proposes, and a proved check decides.
import ./agent { Agent }
import ./clock { Length, Time }
import ./desk { Desk }
import ./harm { does_no_harm, ranking_no_worse_does_no_harm }
import ./planner { Planner }
import ./rank { Rank }
import ./shift { Break, Shift }

// Each round can only improve the plan, and the later ones gain very little.
const most_rounds = 10

// What any day that's suggested has to be, compared with the day that it replaces.
spec fn is_fair(suggested: Shift, original: Shift, longest_stretch: Length, now: Time) -> Bool {
  suggested.has_breaks_of(original)
    and suggested.rests_often_enough(longest_stretch)
    and every i in 0..original.breaks.size {
      suggested.breaks[i].start is not none
        and (original.breaks[i].pinned_start() is none or suggested.breaks[i] == original.breaks[i])
        and (suggested.breaks[i] == original.breaks[i]
          or (suggested.breaks[i].start is some(start)
            and may_move(original, original.breaks[i], start, now)))
    }
}

fn may_move(shift: Shift, item: Break, start: Time, now: Time) -> Bool {
  not shift.is_fixed(item, now) and shift.is_open(item, start, now)
}

fn checked(original: Shift, starts: [Time], longest_stretch: Length, now: Time) -> Shift? {
  require starts.size == original.breaks.size
  claim if result is some(shift) { is_fair(shift, original, longest_stretch, now) }

  var breaks = List<Break>()
  for i, item in original.breaks {
    if item.pinned_start() is some(start) and start != starts[i] { return none }
    if item.start != starts[i] and not may_move(original, item, starts[i], now) { return none }
    breaks.push(Break { ..item, start: starts[i] })
  }

  shift = try Shift.of(original.hours, breaks, time_off: original.time_off)
  if shift.long_stretches(longest_stretch).is_empty() { shift } else { none }
}

// A complete day is replaced only by one that ranks better. `original` is the day that the lead
// gave the agent. Moves are counted from it, and it's still a choice after an earlier round has
// moved it.
fn best_day(plan: Desk, index: Size, original: Shift) -> Shift {
  spec present = plan.agents[index].shift
  proved require index < plan.agents.size and original.hours == plan.agents[index].shift.hours
  proved require original.suits_time_off(plan.time_now())
  claim result.suits_time_off(plan.time_now())
  claim result == present
    or result == original
    or is_fair(result, original, plan.rules.longest_stretch, plan.time_now())
  claim result == present or result.is_complete(plan.rules.longest_stretch)
  claim if result != present and present.is_complete(plan.rules.longest_stretch) {
    does_no_harm(plan.with_shift(index, result), plan)
  }

  limit = plan.rules.longest_stretch
  planner = Planner(plan, index, original)
  var best = plan.agents[index].shift
  starts = planner.best_starts() else return best
  proposed =
    checked(original, starts, limit, plan.time_now()) else panic("the planner keeps to the rules")
  var best_rank = Rank(planner.absences, plan, best, moves: moves_between(original, best))
  spec present_rank = best_rank
  for day in [original, proposed] {
    invariant if present.is_complete(limit) {
      best.is_complete(limit) and best_rank.order() <= present_rank.order()
    }

    if not day.is_complete(limit) { continue }
    rank = Rank(planner.absences, plan, day, moves: moves_between(original, day))
    is_better = rank.order() < best_rank.order()
    if is_better or not best.is_complete(limit) { (best, best_rank) = (day, rank) }
  }

  proof ranking_no_worse_does_no_harm(plan, index, planner.absences, best, best_rank, present_rank)
  best
}

// Gives each agent in turn their best day, until nobody's changes. Someone whose breaks can't keep
// to the longest stretch is left as they are.
pub fn suggest_breaks(desk: Desk) -> Desk {
  claim keeps_days_fair(result, desk)

  // This covers a desk on which every day is complete. It also covers one on which someone has a
  // day that nothing can mend, as they may by noon.
  claim if mends_no_day(result, desk) { does_no_harm(result, desk) }

  var plan = copy desk
  for _ in 0..most_rounds {
    invariant keeps_days_fair(plan, desk)
    invariant if mends_no_day(plan, desk) { does_no_harm(plan, desk) }

    var has_changed = false
    for index, agent in desk.agents {
      invariant if mends_no_day(plan, desk) { does_no_harm(plan, desk) }

      shift = best_day(plan, index, agent.shift)
      if shift == plan.agents[index].shift { continue }
      plan.set_shift(index, shift)
      has_changed = true
    }

    if not has_changed { break }
  }

  plan
}

// Anyone who had a break to place, or too long a stretch, is as they were.
spec fn mends_no_day(plan: Desk, desk: Desk) -> Bool {
  every i, agent in desk.agents {
    agent.shift.is_complete(desk.rules.longest_stretch) or plan.agents.get(i)?.shift == agent.shift
  }
}

spec fn keeps_days_fair(plan: Desk, desk: Desk) -> Bool {
  plan.lines == desk.lines
    and plan.rules == desk.rules
    and plan.volume == desk.volume
    and plan.now == desk.now
    and plan.agents.size == desk.agents.size
    and every i in 0..desk.agents.size { is_kept_or_fair(plan.agents[i], desk.agents[i], desk) }
}

spec fn is_kept_or_fair(after: Agent, before: Agent, desk: Desk) -> Bool {
  after == Agent { ..before, shift: after.shift }
    and (after.shift == before.shift
      or is_fair(after.shift, before.shift, desk.rules.longest_stretch, desk.time_now()))
}

fn moves_between(before: Shift, after: Shift) -> Int {
  var moves = 0
  for i, item in before.breaks {
    if item.start != after.breaks[i].start { moves += 1 }
  }

  moves
}
