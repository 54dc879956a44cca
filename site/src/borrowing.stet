// Borrow all, which takes the offers that the periods at risk list.
import ./agent { Agent }
import ./clock { Span, slots_per_day }
import ./offer { Offer, find_offer }
import ./desk { Desk }
import ./outlook { estimate_with, status_of }
import ./risks { find_risks }

// The plan afterwards, the offers that were taken, in order, and how many weren't.
pub data Borrowing { desk: Desk, taken: List<Offer> = [], passed_over: Int = 0 }

// Each offer was found as if it were the only one. So two may count on the same agent, or on the
// one agent that a line can spare, and then the lower one is passed over.
pub fn borrow_all(desk: Desk) -> Borrowing {
  claim only_adds_loans(result.desk, desk, result.taken)
  claim takes_only_spare_agents(result.desk, desk)

  // From the callers' side: wherever a line met its target, it still does.
  claim every line in desk.lines {
    every slot in 0..slots_per_day {
      status_of(desk, line, slot) != :fine or status_of(result.desk, line, slot) == :fine
    }
  }

  // Every loan was on offer at the press.
  claim every taken in result.taken {
    any risk in find_risks(desk) {
      find_offer(desk, risk) is some(offer)
        and taken.agent.id == offer.agent.id
        and taken.loan == offer.loan
    }
  }

  // An offer is taken, unless another loan is made for some of the same time.
  claim every risk in find_risks(desk) {
    if find_offer(desk, risk) is some(offer) { has_loan_during(result.taken, offer.loan.span) }
  }

  claim every offer in result.taken { offer.loan.span.from >= desk.time_now() }

  var done = Borrowing { desk }
  for risk in find_risks(desk) {
    // The lemmas below start from these three, and show that one more loan keeps them.
    invariant only_adds_loans(done.desk, desk, done.taken)
    invariant takes_only_spare_agents(done.desk, desk)
    invariant helps_only_lines_at_risk(done.desk, desk)

    offer = find_offer(desk, risk) else continue
    if offer.renewed(done.desk) is some(renewed) {
      proof renewal_can_be_taken(desk, done, offer, renewed)
      proof taking_adds_one_loan(desk, done, renewed)
      proof taking_spares_other_lines(desk, done.desk, renewed)
      done.desk = renewed.applied_to(done.desk)
      done.taken.push(renewed)
    } else {
      proof offer_stands_if_nothing_overlaps(desk, done, offer)
      done.passed_over += 1
    }
  }

  done
}

// Each agent has their old loans and then those that were taken, and all else is as it was.
spec fn only_adds_loans(after: Desk, before: Desk, taken: [Offer]) -> Bool {
  opaque
  after.lines == before.lines
    and after.rules == before.rules
    and after.volume == before.volume
    and after.now == before.now
    and after.handed_out == before.handed_out
    and after.agents.size == before.agents.size
    and every i, agent in before.agents {
      Agent { ..after.agents[i], loans: [] } == Agent { ..agent, loans: [] }
        and after.agents[i].loans
          == agent.loans + taken.filter(it => it.agent.id == agent.id).map(it => it.loan)
    }
}

// A line that has fewer agents than it had meets its target with them, as it would with any number
// in between.
spec fn takes_only_spare_agents(after: Desk, before: Desk) -> Bool {
  opaque
  every line in before.lines {
    every slot in 0..slots_per_day {
      every agents in after.answering(line.id, slot)..before.answering(line.id, slot) {
        estimate_with(line, slot, before.volume, agents)?.status() == :fine
      }
    }
  }
}

// Where a line met its target, it has gained nobody.
spec fn helps_only_lines_at_risk(after: Desk, before: Desk) -> Bool {
  opaque
  every line in before.lines {
    every slot in 0..slots_per_day {
      status_of(before, line, slot) != :fine
        or after.answering(line.id, slot) <= before.answering(line.id, slot)
    }
  }
}

spec fn has_loan_during(taken: [Offer], span: Span) -> Bool {
  any offer in taken { offer.loan.span.overlaps(span) }
}

proof fn offer_stands_if_nothing_overlaps(before: Desk, done: Borrowing, offer: Offer) {
  require only_adds_loans(done.desk, before, done.taken) and offer.stands_on(before)
  claim has_loan_during(done.taken, offer.loan.span) or any agent in done.desk.agents {
    agent.id == offer.agent.id and Offer { ..offer, agent }.stands_on(done.desk)
  }

  if has_loan_during(done.taken, offer.loan.span) { return }
  prove every slot in offer.loan.span.from..offer.loan.span.to {
    every i, agent in before.agents { done.desk.agents[i].line_at(slot) == agent.line_at(slot) }
  }

  prove every slot in offer.loan.span.from..offer.loan.span.to {
    done.desk.answering(offer.agent.home, slot) == before.answering(offer.agent.home, slot)
  }
}

proof fn renewal_can_be_taken(before: Desk, done: Borrowing, offer: Offer, renewed: Offer) {
  require only_adds_loans(done.desk, before, done.taken)
  require before.agents.has(offer.agent) and offer.agent.can_take(offer.loan)
  require renewed.agent.id == offer.agent.id
    and renewed.loan == offer.loan
    and renewed.stands_on(done.desk)
  claim renewed.agent.can_take(renewed.loan)
}

proof fn taking_adds_one_loan(before: Desk, done: Borrowing, offer: Offer) {
  require only_adds_loans(done.desk, before, done.taken)
  require done.desk.agents.has(offer.agent) and offer.agent.can_take(offer.loan)
  claim if offer.applied_to(done.desk) returns after {
    only_adds_loans(after, before, done.taken + [offer])
  }
}

proof fn taking_spares_other_lines(before: Desk, desk: Desk, offer: Offer) {
  require desk.lines == before.lines and desk.volume == before.volume
  require takes_only_spare_agents(desk, before) and helps_only_lines_at_risk(desk, before)
  require offer.stands_on(desk) and offer.agent.can_take(offer.loan)
  require every line in before.lines {
    every slot in offer.loan.span.from..offer.loan.span.to {
      line.id != offer.loan.line or status_of(before, line, slot) != :fine
    }
  }

  claim if offer.applied_to(desk) returns after {
    takes_only_spare_agents(after, before) and helps_only_lines_at_risk(after, before)
  }
}
