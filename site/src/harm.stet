// What a suggestion must never do to callers.
import ./clock { slots_per_day }
import ./desk { Desk }
import ./outlook { Status, estimates }

// A plan with no overload still has none, and one with no period at risk still has none.
pub spec fn does_no_harm(after: Desk, before: Desk) -> Bool {
  (has_no_overload(after) or not has_no_overload(before))
    and (has_no_risk(after) or not has_no_risk(before))
}

pub spec fn has_no_overload(desk: Desk) -> Bool {
  every line in 0..desk.lines.size {
    every slot in 0..slots_per_day { estimates(desk, line)[slot].status() != :overloaded }
  }
}

pub spec fn has_no_risk(desk: Desk) -> Bool {
  every line in 0..desk.lines.size {
    every slot in 0..slots_per_day { estimates(desk, line)[slot].status() == :fine }
  }
}
