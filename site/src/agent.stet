// An agent, and which line they answer at each moment.
import ./clock { Span }
import ./shift { Shift }

pub type Name = Text where not it.is_blank(), "can't be blank"

// A time for which an agent answers another line in place of their own.
pub data Loan { line: Int, span: Span }

// `home` and `also_knows` hold the ids of lines.
pub data Agent {
  key id: Int,
  name: Name,
  home: Int,
  shift: Shift,
  also_knows: List<Int> = [],
  loans: List<Loan> = [],
} where loans.all(loan => also_knows.has(loan.line))

// The id of the one line that the agent answers in a slot, if there is one.
pub fn Agent.line_at(self, slot: Int) -> Int? {
  claim (result is not none)
    == (@shift.hours.has(slot) and every item in @shift.breaks { not item.covers(slot) })
  claim if result is some(line) { line == @home or @also_knows.has(line) }

  if @shift.is_on_phones(slot) { @post_at(slot) } else { none }
}

// The line that the agent would answer in a slot if they weren't away.
pub fn Agent.post_at(self, slot: Int) -> Int {
  @loans.first_where(loan => loan.span.has(slot))?.line else @home
}

pub fn Agent.without_skill(self, line: Int) -> Agent {
  Agent {
    ..self,
    also_knows: @also_knows.filter(known => known != line),
    loans: @loans.filter(loan => loan.line != line),
  }
}

// Returns false if the agent doesn't know the line, or is already lent for any of that time.
pub fn Agent.lend(edit self, loan: Loan) -> ignorable Bool {
  if not @also_knows.has(loan.line) { return false }
  if @loans.any(other => other.span.overlaps(loan.span)) { return false }
  @loans.push(loan)
  true
}
