// An agent, and which line they answer at each moment.
import json { Json }
import ./agent_v1 { AgentV1 }
import ./clock { Span }
import ./shift { Shift }

pub type Name = Text where not it.is_blank(), "can't be blank"

// A time for which an agent answers another line in place of their own.
pub data Loan { line: Int, span: Span }

// `home` and `also_knows` hold the ids of lines. Every loan is to another line that the agent
// knows, within their shift, and at a time of its own.
pub data Agent {
  key id: Int,
  name: Name,
  home: Int,
  shift: Shift,
  also_knows: List<Int> = [],
  loans: List<Loan> = [],
}
  where loans.all(loan => loan.line != home and also_knows.has(loan.line))
    and loans.all(loan => shift.hours.contains(loan.span))
    and are_apart(loans)

fn are_apart(loans: [Loan]) -> Bool {
  claim result == every i in 0..loans.size {
    every j in 0..i { not loans[i].span.overlaps(loans[j].span) }
  }

  for i, loan in loans {
    if loans[..i].any(earlier => loan.span.overlaps(earlier.span)) { return false }
  }

  true
}

pub Agent is Json {
  version = 2
  fn upgrade(take saved: AgentV1) -> Agent { saved.upgraded() }
}

// From the lead's side: a loan that's drawn on the board is one that's counted, except for breaks
// and time off.
pub proof fn every_loan_counts(agent: Agent, index: Size, slot: Int) {
  require index < agent.loans.size and agent.loans[index].span.has(slot)
  claim agent.line_at(slot) == agent.loans[index].line
    or agent.shift.is_off(slot)
    or any item in agent.shift.breaks { item.covers(slot) }
}

// The id of the one line that the agent answers in a slot, if there is one.
pub fn Agent.line_at(self, slot: Int) -> Int? {
  claim (result is not none)
    == (@shift.hours.has(slot)
      and not @shift.is_off(slot)
      and every item in @shift.breaks { not item.covers(slot) })
  claim if @shift.time_off is some(off) and off.from <= slot < off.to { result is none }
  claim if result is some(line) { line == @home or @also_knows.has(line) }

  if @shift.is_on_phones(slot) { @post_at(slot) } else { none }
}

// The line that the agent would answer in a slot if they weren't away.
pub fn Agent.post_at(self, slot: Int) -> Int {
  claim every loan in @loans {
    if loan.span.has(slot) { result == loan.line }
  }

  claim (result == @home) == every loan in @loans { not loan.span.has(slot) }

  @loans.first_where(loan => loan.span.has(slot))?.line else @home
}

pub fn Agent.without_skill(self, line: Int) -> Agent {
  claim never panics

  Agent {
    ..self,
    also_knows: @also_knows.filter(known => known != line),
    loans: @loans.filter(loan => loan.line != line),
  }
}

// Returns false unless it's to another line that the agent knows, for a part of their shift in
// which they aren't already lent.
pub fn Agent.lend(edit self, loan: Loan) -> ignorable Bool {
  claim result == (old self).can_take(loan)
  claim self == if result { Agent { ..old self, loans: @loans } } else { old self }
  claim if result { @loans == old @loans + [loan] }
  claim every slot: Int {
    @post_at(slot) == if result and loan.span.has(slot) { loan.line } else { old @post_at(slot) }
  }

  claim never panics

  if loan.line == @home or not @also_knows.has(loan.line) { return false }
  if not @shift.hours.contains(loan.span) { return false }
  prove every other in @loans {
    if other.span.overlaps(loan.span) { @post_at(max(other.span.from, loan.span.from)) != @home }
  }

  if @loans.any(other => other.span.overlaps(loan.span)) { return false }
  @loans.push(loan)
  true
}

pub spec fn Agent.can_take(self, loan: Loan) -> Bool {
  loan.line != @home and @also_knows.has(loan.line) and every slot in loan.span.from..loan.span.to {
    @shift.hours.has(slot) and @post_at(slot) == @home
  }
}
