// The order in which both Suggest breaks and the star prefer one day to another.
import ./clock { Span, Time }
import ./comfort { awkwardness }
import ./cost { Absences, Cost, cost_of }
import ./desk { Desk }
import ./outlook { Status }
import ./shift { Shift }

// Lower is better, and the fields count in this order. So good spacing is worth some waiting, but
// only while the line meets its target. `upheaval` is only for Suggest breaks, once Now is set.
//
// An overload is as large whether agents are away together or in turn. `deserted` and `thinning`
// are what make them take turns.
pub data Rank {
  overload: Int = 0,
  deserted: Int = 0,
  lateness: Int = 0,
  upheaval: Int = 0,
  // It goes down by one for each agent who is left in an overloaded slot of a break.
  thinning: Int = 0,
  awkwardness: Int = 0,
  waiting: Int = 0,
}

Rank is Ordered

// A whole day's rank, from its spacing and from the agent's line in each slot that's left of it.
pub fn Rank.new(absences: Absences, desk: Desk, day: Shift) -> Rank {
  claim result.reflects(absences, day, desk.time_now())

  now = desk.time_now()
  var rank = Rank { awkwardness: awkwardness(desk.rules, day) }
  for slot in max(day.hours.from, now)..day.hours.to {
    invariant 0 <= rank.deserted <= rank.overload and rank.lateness >= 0

    // No cost is negative, so a total stays at 0 only until its first slot in trouble.
    invariant (rank.overload == 0) == is_never(:overloaded, absences, day, now, slot)
      and (rank.lateness == 0) == is_never(:late, absences, day, now, slot)

    rank.add(cost_of(absences.estimate(day, slot)))
    if not day.is_on_phones(slot) and not day.is_off(slot) {
      rank.thinning -= absences.agents_left(Span { from: slot, to: slot + 1 })
    }
  }

  rank
}

// Once the day has started, each break that moves means telling someone, so spacing isn't worth it.
pub fn Rank.add_moves(edit self, now: Time?, moves: Int) {
  if now is not none { @upheaval += moves }
}

pub fn Rank.add(edit self, cost: Cost) {
  @overload += cost.overload
  @deserted += cost.deserted
  @lateness += cost.lateness
  @waiting += cost.waiting
}

// The rank has no overload just when the agent's line has none from `now`, and likewise lateness.
// Only an overloaded slot can be deserted.
pub spec fn Rank.reflects(self, absences: Absences, day: Shift, now: Time) -> Bool {
  0 <= @deserted <= @overload
    and @lateness >= 0
    and (@overload == 0) == is_never(:overloaded, absences, day, now, day.hours.to)
    and (@lateness == 0) == is_never(:late, absences, day, now, day.hours.to)
}

spec fn is_never(status: Status, absences: Absences, day: Shift, now: Time, until: Int) -> Bool {
  every slot in max(day.hours.from, now)..until { absences.estimate(day, slot).status() != status }
}
