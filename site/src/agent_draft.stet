// An agent as their form has them, which may not make sense until it's finished.
import ./agent { Agent, Loan, Name }
import ./clock { Span, Time, at }
import ./shift { Break, Shift }

pub data LoanDraft { line: Int, from: Time, to: Time }

pub data AgentDraft {
  // A new agent gets an id only when they're saved, since another tab may add one meanwhile.
  id: Int? = none,
  name: Text = "",
  home: Int,
  from: Time = at(9),
  to: Time = at(17),
  breaks: List<Break> = [
    Break { kind: :coffee, length: 1 },
    Break { kind: :lunch, length: 3 },
    Break { kind: :coffee, length: 1 },
  ],
  also_knows: List<Int> = [],
  loans: List<LoanDraft> = [],
  has_time_off: Bool = false,
  off_from: Time = 0,
  off_to: Time = 0,
}

pub table Mistake  | message: Str {
  no_name          | "Give the agent a name."
  backward_shift   | "The shift has to end after it starts."
  too_many_breaks  | "The breaks and training add up to more than the shift."
  time_off_outside | "Time off has to end after it starts, and be within the shift."
  loan_outside     | "Time on another line has to end after it starts, and be within the shift."
  loan_unknown     | "Time on another line has to be on one that the agent also knows."
  loans_overlap    | "An agent can only be on one line at a time."
}

pub fn AgentDraft.of(agent: Agent) -> AgentDraft {
  AgentDraft {
    id: agent.id,
    name: agent.name,
    home: agent.home,
    from: agent.shift.hours.from,
    to: agent.shift.hours.to,
    breaks: agent.shift.breaks,
    also_knows: agent.also_knows,
    loans: agent.loans.map(it => LoanDraft { line: it.line, from: it.span.from, to: it.span.to }),
    has_time_off: agent.shift.time_off is not none,
    off_from: agent.shift.time_off?.from else 0,
    off_to: agent.shift.time_off?.to else 0,
  }
}

// It's none once the shift is over.
pub fn AgentDraft.rest_of_day(self, now: Time) -> Span? { Span.between(max(now, @from), @to) }

pub fn AgentDraft.set_time_off(edit self, from: Time, to: Time) {
  (@has_time_off, @off_from, @off_to) = (true, from, to)
}

fn AgentDraft.time_off_within(self, hours: Span) -> Span? {
  if not @has_time_off { return none }
  span = Span.between(@off_from, @off_to) else fail Mistake.time_off_outside
  if not hours.contains(span) { fail Mistake.time_off_outside }
  span
}

pub fn AgentDraft.finish(self, unused_id: Int, now: Time) -> Agent {
  name = Name.of(@name.trim()) else fail Mistake.no_name
  hours = Span.between(@from, @to) else fail Mistake.backward_shift
  if @breaks.sum(item => Int(item.length)) > hours.length() { fail Mistake.too_many_breaks }

  var agent = Agent {
    id: @id else unused_id,
    name,
    home: @home,
    shift: Shift.keeping_what_fits(hours, @breaks, time_off: @time_off_within(hours), now: now),
    also_knows: @other_lines(),
  }

  for loan in @loans {
    span = Span.between(loan.from, loan.to) else fail Mistake.loan_outside
    if not hours.contains(span) { fail Mistake.loan_outside }
    if not agent.also_knows.has(loan.line) { fail Mistake.loan_unknown }
    if not agent.lend(Loan { line: loan.line, span }) { fail Mistake.loans_overlap }
  }

  agent
}

pub fn AgentDraft.other_lines(self) -> List<Int> { @also_knows.filter(id => id != @home) }
