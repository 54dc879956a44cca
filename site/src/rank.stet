// The order in which both Suggest breaks and the star prefer one day to another.
import ./comfort { awkwardness }
import ./cost { Absences, Cost, cost_of }
import ./desk { Rules }
import ./outlook { Status }
import ./shift { Shift }

// Lower is better, and the fields count in this order. So good spacing is worth some waiting, but
// only while the line meets its target.
pub data Rank { overload: Int = 0, lateness: Int = 0, awkwardness: Int = 0, waiting: Int = 0 }
Rank is Ordered

// A whole day's rank, from its spacing and from the agent's line in each slot of their shift.
pub fn Rank.new(absences: Absences, rules: Rules, day: Shift) -> Rank {
  claim result.reflects(absences, day)

  var rank = Rank { awkwardness: awkwardness(rules, day) }
  for slot in day.hours.from..day.hours.to {
    invariant rank.overload >= 0 and rank.lateness >= 0

    // No cost is negative, so a total stays at 0 only until its first slot in trouble.
    invariant (rank.overload == 0) == is_never(:overloaded, absences, day, slot)
      and (rank.lateness == 0) == is_never(:late, absences, day, slot)

    rank.add(cost_of(absences.estimate(day, slot)))
  }

  rank
}

pub fn Rank.add(edit self, cost: Cost) {
  @overload += cost.overload
  @lateness += cost.lateness
  @waiting += cost.waiting
}

// The rank has no overload just when the agent's line has none that day, and likewise lateness.
pub spec fn Rank.reflects(self, absences: Absences, day: Shift) -> Bool {
  @overload >= 0
    and @lateness >= 0
    and (@overload == 0) == is_never(:overloaded, absences, day, day.hours.to)
    and (@lateness == 0) == is_never(:late, absences, day, day.hours.to)
}

spec fn is_never(status: Status, absences: Absences, day: Shift, until: Int) -> Bool {
  every slot in day.hours.from..until { absences.estimate(day, slot).status() != status }
}
