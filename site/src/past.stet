// Once Now is set, no suggestion, move, Unplace, Borrow or Borrow all changes what anyone did
// before it.
import ./alternatives { BreakRef }
import ./borrowing { borrow_all }
import ./clock { Time }
import ./day_card { duty_at }
import ./desk { Desk }
import ./offer { find_offer }
import ./risks { Risk, find_risks }
import ./suggest { suggest_breaks }

// In each slot before Now, everyone is on the same line, break or time off as their card gave.
spec fn keeps_the_past(after: Desk, before: Desk) -> Bool {
  after.agents.size == before.agents.size and every i, agent in before.agents {
    after.agents[i].shift.hours == agent.shift.hours and every slot in 0..before.time_now() {
      duty_at(after.agents[i], slot) == duty_at(agent, slot)
    }
  }
}

pub proof fn suggesting_keeps_the_past(desk: Desk) {
  claim if suggest_breaks(desk) returns after { keeps_the_past(after, desk) }
}

// A start of none is Unplace.
pub proof fn moving_keeps_the_past(desk: Desk, held: BreakRef, start: Time?) {
  require held.agent < desk.agents.size and held.item < desk.agents[held.agent].shift.breaks.size
  claim if held.day_with(desk, start) is some(day) {
    keeps_the_past(desk.with_shift(held.agent, day), desk)
  }
}

pub proof fn borrowing_keeps_the_past(desk: Desk, risk: Risk) {
  claim if find_risks(desk) returns risks
      and risks.has(risk)
      and find_offer(desk, risk) returns some(offer)
      and offer.applied_to(desk) returns after {
    keeps_the_past(after, desk)
  }
}

pub proof fn borrowing_all_keeps_the_past(desk: Desk) {
  claim if borrow_all(desk) returns done { keeps_the_past(done.desk, desk) }
}
