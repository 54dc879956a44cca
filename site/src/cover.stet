// Finds someone on another line who could help through a period at risk.
import ./agent { Agent, Loan }
import ./clock { Span, Time }
import ./cost { Absences, Cost }
import ./desk { Desk }
import ./line { Line }
import ./outlook { estimate_of, estimate_with, status_of }
import ./risks { Risk }

// `cost` is to the callers on the agent's own line.
pub data Cover { agent: Agent, loan: Loan, cost: Cost }

// The agent is answering their own line, which would still meet its target with one fewer.
spec fn is_spare(desk: Desk, agent: Agent, slot: Time) -> Bool {
  agent.line_at(slot) == agent.home and any line in desk.lines {
    line.id == agent.home
      and estimate_with(line, slot, desk.volume, desk.answering(line.id, slot) - 1)?.status()
        == :fine
  }
}

spec fn Cover.safely_helps(self, desk: Desk, risk: Risk) -> Bool {
  desk.agents.has(@agent)
    and @loan.line == risk.line
    and risk.span.contains(@loan.span)
    and @agent.can_take(@loan)
    and every slot in @loan.span.from..@loan.span.to { is_spare(desk, @agent, slot) }
}

spec fn could_help(desk: Desk, agent: Agent, risk: Risk) -> Bool {
  agent.home != risk.line
    and agent.also_knows.has(risk.line)
    and any slot in risk.span.from..risk.span.to { is_spare(desk, agent, slot) }
}

// Whoever can be spared for longest, and of those, the one who would be missed least.
pub fn find_cover(desk: Desk, risk: Risk) -> Cover? {
  claim (result is not none) == any agent in desk.agents { could_help(desk, agent, risk) }
  claim if result is some(cover) { cover.safely_helps(desk, risk) }

  // The board asks this of every risk after every change, so no slot's agents are counted twice.
  claim Desk.headcounts.calls.size <= risk.span.length()

  var offers = List<Cover>()
  for index, agent in desk.agents {
    invariant every offer in offers { offer.safely_helps(desk, risk) }

    if agent.home == risk.line or not agent.also_knows.has(risk.line) { continue }
    absences = Absences(desk, index)
    span = first_spare_run(desk, index, absences, risk.span) else continue
    offers.push(Cover { agent, loan: Loan { line: risk.line, span }, cost: absences.cost(span) })
  }

  offers.min_by(offer => (-offer.loan.span.length(), offer.cost))
}

fn first_spare_run(desk: Desk, agent: Size, absences: Absences, period: Span) -> Span? {
  proved require agent < desk.agents.size and absences.describes(desk, agent)
  claim match result {
    some(run) => period.contains(run)
      and every slot in run.from..run.to { is_spare(desk, desk.agents[agent], slot) }
    none => every slot in period.from..period.to { not is_spare(desk, desk.agents[agent], slot) }
  }

  var from: Time = period.from
  while from < period.to and not can_be_spared(desk, agent, absences, from) { from += 1 }
  var to = from
  while to < period.to and can_be_spared(desk, agent, absences, to) { to += 1 }
  Span.between(from, to)
}

fn can_be_spared(desk: Desk, agent: Size, absences: Absences, slot: Time) -> Bool {
  proved require agent < desk.agents.size and absences.describes(desk, agent)
  claim result == is_spare(desk, desk.agents[agent], slot)

  desk.agents[agent].line_at(slot) == desk.agents[agent].home
    and absences.during(Span { from: slot, to: slot + 1 }).all(it => it.status() == :fine)
}

// The plan once the offer is accepted.
pub fn Cover.applied_to(self, desk: Desk) -> Desk {
  var changed = copy desk, agent = copy @agent
  agent.lend(@loan)
  changed.put_agent(agent)
  changed
}

// From the callers' side: through the loan, the line at risk gains an agent, and the agent's own
// line meets its target. Nothing else on the board changes.
pub proof fn borrowing_spares_their_own_line(desk: Desk, risk: Risk, line: Line, slot: Time) {
  require desk.lines.has(line)
  claim if find_cover(desk, risk) returns some(cover) and cover.applied_to(desk) returns after {
    after.lines == desk.lines
      and if cover.loan.span.has(slot) and line.id == cover.agent.home {
        status_of(after, line, slot) == :fine
      } else if cover.loan.span.has(slot) and line.id == risk.line {
        after.answering(line.id, slot) == desk.answering(line.id, slot) + 1
      } else {
        estimate_of(after, line, slot) == estimate_of(desk, line, slot)
      }
  }
}
