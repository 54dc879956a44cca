// Finds someone on another line who could help through a period at risk.
import ./agent { Agent, Loan }
import ./clock { Span }
import ./cost { Absences, Cost }
import ./desk { Desk }
import ./risks { Risk }

// `cost` is to the callers on the agent's own line.
pub data Cover { agent: Agent, loan: Loan, cost: Cost }

// Whoever can be spared for longest, and of those, the one who would be missed least.
pub fn find_cover(desk: Desk, risk: Risk) -> Cover? {
  var offers = List<Cover>()
  for index, agent in desk.agents {
    if agent.home == risk.line or not agent.also_knows.has(risk.line) { continue }
    absences = Absences(desk, index)
    span = first_spare_run(agent, absences, risk.span) else continue
    offers.push(Cover { agent, loan: Loan { line: risk.line, span }, cost: absences.cost(span) })
  }

  offers.min_by(offer => (-offer.loan.span.length(), offer.cost))
}

fn first_spare_run(agent: Agent, absences: Absences, period: Span) -> Span? {
  var from: Int = period.from
  while from < period.to and not can_be_spared(agent, absences, from) { from += 1 }
  var to = from
  while to < period.to and can_be_spared(agent, absences, to) { to += 1 }
  Span.between(from, to)
}

// The agent is answering their own line, which would still meet its target without them.
fn can_be_spared(agent: Agent, absences: Absences, slot: Int) -> Bool {
  agent.line_at(slot) == agent.home
    and absences.during(Span { from: slot, to: slot + 1 }).all(it => it.status() == :fine)
}

pub fn Cover.lent_agent(self) -> Agent {
  var agent = copy @agent
  agent.lend(@loan)
  agent
}
