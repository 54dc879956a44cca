// The order in which both Suggest breaks and the star prefer one day to another.
import ./clock { Span, Time }
import ./comfort { awkwardness }
import ./cost { Absences, Cost, cost_of }
import ./desk { Desk }
import ./outlook { Status }
import ./shift { Shift }

// How one agent's day does on each step of the order. README.md gives the steps these names.
pub data Rank {
  overload: Int = 0,
  deserted: Int = 0,
  lateness: Int = 0,
  agents_left: Size = 0,
  awkwardness: Int = 0,
  waiting: Int = 0,
  // The star doesn't count moves, so for it this is always 0.
  moves: Int = 0,
  // Now is set, so each move means telling someone.
  is_replan: Bool,
}

// The lower is better, and the first step that differs decides.
pub type Order = (Int, Int, Int, Int, Int, Int, Int, Int)

// Good spacing is worth some waiting, but only while the line meets its target. An overload is as
// large whether agents are away together or in turn, so it's steps 2 and 4 that make them take
// turns.
pub fn Rank.order(self) -> Order {
  (
    @overload,                            // 1
    @deserted,                            // 2
    @lateness,                            // 3
    if @is_replan { @moves } else { 0 },  // Once Now is set
    -@agents_left,                        // 4, the only one where more is better
    @awkwardness,                         // 5
    @waiting,                             // 6
    @moves,                               // In a tie
  )
}

pub fn Rank.blank(now: Time?) -> Rank { Rank { is_replan: now is not none } }

// A whole day's rank, from its spacing and from the agent's line in each slot that's left of it.
pub fn Rank.new(absences: Absences, desk: Desk, day: Shift, moves: Int = 0) -> Rank {
  claim result.reflects(absences, day, desk.time_now())

  now = desk.time_now()
  var rank = Rank { ..Rank.blank(desk.now), awkwardness: awkwardness(desk.rules, day), moves }
  for slot in max(day.hours.from, now)..day.hours.to {
    invariant 0 <= rank.deserted <= rank.overload and rank.lateness >= 0

    // No cost is negative, so a total stays at 0 only until its first slot in trouble.
    invariant (rank.overload == 0) == is_never(:overloaded, absences, day, now, slot)
      and (rank.lateness == 0) == is_never(:late, absences, day, now, slot)

    rank.add(cost_of(absences.estimate(day, slot)))
    if not day.is_on_phones(slot) and not day.is_off(slot) {
      rank.agents_left += absences.agents_left(Span { from: slot, to: slot + 1 })
    }
  }

  rank
}

pub fn Rank.add(edit self, cost: Cost) {
  @overload += cost.overload
  @deserted += cost.deserted
  @lateness += cost.lateness
  @waiting += cost.waiting
}

// The rank has no overload just when the agent's line has none from `now`, and likewise lateness.
// Only an overloaded slot can be deserted.
pub spec fn Rank.reflects(self, absences: Absences, day: Shift, now: Time) -> Bool {
  0 <= @deserted <= @overload
    and @lateness >= 0
    and (@overload == 0) == is_never(:overloaded, absences, day, now, day.hours.to)
    and (@lateness == 0) == is_never(:late, absences, day, now, day.hours.to)
}

spec fn is_never(status: Status, absences: Absences, day: Shift, now: Time, until: Int) -> Bool {
  every slot in max(day.hours.from, now)..until { absences.estimate(day, slot).status() != status }
}
