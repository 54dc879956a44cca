// An agent as earlier plans saved them. One who came from an edited file may have loans that
// overlap, that run past their shift, or that are to their own line.
import json { Json }
import ./agent { Agent, Loan, Name }
import ./clock { Span, Time }
import ./shift { Shift }

pub data AgentV1 {
  key id: Int,
  name: Name,
  home: Int,
  shift: Shift,
  also_knows: List<Int> = [],
  loans: List<Loan> = [],
} where loans.all(loan => also_knows.has(loan.line))

pub AgentV1 is Json

// Where loans overlapped, the first in the list was the one that counted.
fn AgentV1.loan_at(self, slot: Int) -> Loan? { @loans.first_where(loan => loan.span.has(slot)) }

spec fn AgentV1.post_at(self, slot: Int) -> Int { @loan_at(slot)?.line else @home }

// Keeps the part of each loan that counted, so that no figure on the board changes.
pub fn AgentV1.upgraded(self) -> Agent {
  claim result.id == @id and result.name == @name and result.shift == @shift
  claim result.home == @home and result.also_knows == @also_knows
  claim every slot in @shift.hours.from..@shift.hours.to { result.post_at(slot) == @post_at(slot) }

  var agent = Agent { id: @id, name: @name, home: @home, shift: @shift, also_knows: @also_knows }
  var from: Time = @shift.hours.from
  for slot in @shift.hours.from..@shift.hours.to {
    invariant @shift.hours.from <= from <= slot and (slot < @shift.hours.to or from == slot)
    invariant every loan in agent.loans { loan.span.to <= from }
    invariant every done in @shift.hours.from..from { agent.post_at(done) == @post_at(done) }
    invariant every pending in from..slot { @loan_at(pending) == @loan_at(slot) }

    to = slot + 1
    if to < @shift.hours.to and @loan_at(to) == @loan_at(slot) { continue }
    if @loan_at(slot) is some(loan) { agent.lend(Loan { ..loan, span: Span { from, to } }) }
    from = to
  }

  agent
}
