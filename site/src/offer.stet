// Finds someone on another line who could help through a period at risk.
import ./agent { Agent, Loan }
import ./clock { Span, Time, slots_per_day }
import ./cost { Cost, cost_of }
import ./desk { Desk }
import ./line { Line }
import ./outlook { Estimate, estimate_of, estimate_with, status_of }
import ./risks { Risk }

// A loan that the page proposes. `cost` is to the callers on the agent's own line.
pub data Offer { agent: Agent, loan: Loan, cost: Cost }

spec fn has_one_to_spare(desk: Desk, line: Line, slot: Int) -> Bool {
  estimate_with(line, slot, desk.volume, desk.answering(line.id, slot) - 1)?.status() == :fine
}

// The agent is answering their own line, which would still meet its target with one fewer.
spec fn is_spare(desk: Desk, agent: Agent, slot: Time) -> Bool {
  agent.line_at(slot) == agent.home
    and any line in desk.lines { line.id == agent.home and has_one_to_spare(desk, line, slot) }
}

spec fn Offer.safely_helps(self, desk: Desk, risk: Risk) -> Bool {
  desk.agents.has(@agent)
    and @loan.line == risk.line
    and risk.span.contains(@loan.span)
    and @agent.can_take(@loan)
    and every slot in @loan.span.from..@loan.span.to { is_spare(desk, @agent, slot) }
}

// The agent is as the plan has them, and can be spared all through the loan.
pub spec fn Offer.stands_on(self, desk: Desk) -> Bool {
  desk.agents.has(@agent)
    and every slot in @loan.span.from..@loan.span.to { is_spare(desk, @agent, slot) }
}

spec fn could_help(desk: Desk, agent: Agent, risk: Risk) -> Bool {
  agent.home != risk.line
    and agent.also_knows.has(risk.line)
    and any slot in risk.span.from..risk.span.to { is_spare(desk, agent, slot) }
}

// Each agent's offer lasts from when they can first be spared until they next can't. The longest
// wins, and of those, the one who would be missed least.
pub fn find_offer(desk: Desk, risk: Risk) -> Offer? {
  claim (result is not none) == any agent in desk.agents { could_help(desk, agent, risk) }
  claim if result is some(offer) { offer.safely_helps(desk, risk) }

  // The board asks this of every risk after every change, so no slot's agents are counted twice.
  claim Desk.headcounts.calls.size <= risk.span.length()

  slack = Slack(desk, risk.span)
  var offers = List<Offer>()
  for agent in desk.agents {
    invariant every offer in offers { offer.safely_helps(desk, risk) }

    if agent.home == risk.line or not agent.also_knows.has(risk.line) { continue }
    (span, cost) = slack.first_spare_run(desk, agent) else continue
    offers.push(Offer { agent, loan: Loan { line: risk.line, span }, cost })
  }

  offers.min_by(offer => (-offer.loan.span.length(), offer.cost))
}

// For each slot of a period and each line, what it would cost the line to lose an agent. That's
// none if it would then miss its target.
type Slack { period: Span, costs: List<List<Cost?>> = [] }

fn Slack.new(desk: Desk, period: Span) -> Slack {
  claim result.period == period and result.describes(desk)
  claim Desk.headcounts.calls.size <= period.length()

  var slack = Slack { period }
  for slot in period.from..period.to {
    counts = desk.headcounts(slot)
    slack.costs.push(
      List.filled_by(
        desk.lines.size,
        index => cost_of_losing_one(desk, desk.lines[index], slot, counts[index]),
      )
    )
  }

  slack
}

spec fn Slack.describes(self, desk: Desk) -> Bool {
  @costs.size == @period.length() and every i, row in @costs {
    row.size == desk.lines.size and every index, line in desk.lines {
      (row[index] is not none) == has_one_to_spare(desk, line, @period.from + i)
    }
  }
}

fn cost_of_losing_one(desk: Desk, line: Line, slot: Int, agents: Size) -> Cost? {
  proved require agents == desk.answering(line.id, slot)
  claim (result is not none) == has_one_to_spare(desk, line, slot)

  if agents == 0 { return none }
  fewer = Estimate(line.demand(slot, desk.volume), agents - 1, line.target_seconds)
  if fewer.status() != :fine { return none }
  cost_of(fewer).minus(cost_of(Estimate(fewer.demand, agents, line.target_seconds)))
}

fn Slack.cost_of_sparing(self, desk: Desk, agent: Agent, slot: Time) -> Cost? {
  proved require @describes(desk) and @period.has(slot)
  claim (result is not none) == is_spare(desk, agent, slot)

  if agent.line_at(slot) != agent.home { return none }
  @costs[slot - @period.from][desk.line_index(agent.home)]
}

fn Slack.first_spare_run(self, desk: Desk, agent: Agent) -> (Span, Cost)? {
  proved require @describes(desk)
  claim match result {
    some((run, _)) => @period.contains(run)
      and every slot in run.from..run.to { is_spare(desk, agent, slot) }
    none => every slot in @period.from..@period.to { not is_spare(desk, agent, slot) }
  }

  var from: Time = @period.from
  while from < @period.to and @cost_of_sparing(desk, agent, from) is none { from += 1 }
  var to = from, total = Cost {}
  while to < @period.to and @cost_of_sparing(desk, agent, to) is some(cost) {
    total = total.plus(cost)
    to += 1
  }

  (try Span.between(from, to), total)
}

// The plan once the offer is accepted.
pub fn Offer.applied_to(self, desk: Desk) -> Desk {
  // One agent goes from their own line to the other, for just the length of the loan.
  claim if @stands_on(desk) and @agent.can_take(@loan) {
    every line in desk.lines {
      every slot in 0..slots_per_day {
        result.answering(line.id, slot) - desk.answering(line.id, slot)
          == if not @loan.span.has(slot) {
            0
          } else if line.id == @loan.line {
            1
          } else if line.id == @agent.home {
            -1
          } else {
            0
          }
      }
    }
  }

  var changed = copy desk, agent = copy @agent
  agent.lend(@loan)
  changed.put_agent(agent)
  changed
}

// The same offer on a plan that has gained loans since, with the agent as that plan has them. It's
// none if they can no longer be spared for all of it.
pub fn Offer.renewed(self, desk: Desk) -> Offer? {
  claim if result is some(offer) {
    offer.loan == @loan and offer.agent.id == @agent.id and offer.stands_on(desk)
  }

  claim if result is none {
    every agent in desk.agents {
      agent.id != @agent.id or not Offer { ..self, agent }.stands_on(desk)
    }
  }

  agent = try desk.agents.first_where(other => other.id == @agent.id)
  slack = Slack(desk, @loan.span)
  var cost = Cost {}
  for slot in @loan.span.from..@loan.span.to {
    cost = cost.plus(try slack.cost_of_sparing(desk, agent, slot))
  }

  Offer { agent, loan: @loan, cost }
}

// From the callers' side: through the loan, the line at risk gains an agent, and the agent's own
// line meets its target. Nothing else on the board changes.
pub proof fn borrowing_spares_their_own_line(desk: Desk, risk: Risk, line: Line, slot: Time) {
  require desk.lines.has(line)
  claim if find_offer(desk, risk) returns some(offer) and offer.applied_to(desk) returns after {
    after.lines == desk.lines
      and if offer.loan.span.has(slot) and line.id == offer.agent.home {
        status_of(after, line, slot) == :fine
      } else if offer.loan.span.has(slot) and line.id == risk.line {
        after.answering(line.id, slot) == desk.answering(line.id, slot) + 1
      } else {
        estimate_of(after, line, slot) == estimate_of(desk, line, slot)
      }
  }
}

// From the agent's side: they're never offered for any part of their time off.
pub proof fn nobody_is_borrowed_while_off(desk: Desk, risk: Risk, slot: Time) {
  claim if find_offer(desk, risk) returns some(offer) and offer.agent.shift.time_off is some(off) {
    not (off.has(slot) and offer.loan.span.has(slot))
  }
}
