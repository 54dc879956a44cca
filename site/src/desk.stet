// The whole plan for a day: the lines, the agents and the desk's own rules.
import json { Json }
import ./agent { Agent }
import ./clock { Length, Span, Time, at, slots_per_day, slots_per_hour }
import ./erlang { Volume }
import ./line { Line }
import ./shift { Shift }

pub data Rules {
  // No suggestion leaves anyone working for longer than this without a rest.
  longest_stretch: Length = 12,
  // Suggestions keep to these two wherever a shift allows it. The margin is from either end.
  shortest_stretch: Length = 4,
  lunch_margin: Length = 12,
}

// An agent's card as it read when it was handed out.
pub data HandedCard { agent: Int, rows: List<Text> }

pub type Desk {
  pub readonly lines: List<Line>,
  pub readonly agents: List<Agent>,
  pub rules: Rules = Rules {},
  pub volume: Volume = 100,
  // How far the day has got, as the lead has set it. It's none until the day has started.
  pub readonly now: Time? = none,
  // It's none until the cards have been handed out.
  pub handed_out: List<HandedCard>? = none,
}
  // If two lines shared an id, an agent would count on both.
  // allow(slow-guard): A desk is small enough to draw.
  claim every i in 0..@lines.size {
    every j in 0..i { @lines[i].id != @lines[j].id }
  }
  // allow(slow-guard): A desk is small enough to draw.
  claim every i in 0..@agents.size {
    every j in 0..i { @agents[i].id != @agents[j].id }
  }
  // allow(slow-guard): A desk is small enough to draw.
  claim every agent in @agents { has_lines_for(@lines, agent) }
  // allow(slow-guard): A desk is small enough to draw.
  claim every agent in @agents { agent.shift.suits_time_off(@now else 0) }

pub Desk is Json { is_saved = true }

fn has_lines_for(lines: [Line], agent: Agent) -> Bool {
  has_line(lines, agent.home) and agent.also_knows.all(id => has_line(lines, id))
}

fn has_line(lines: [Line], id: Int) -> Bool { lines.any(line => line.id == id) }

pub fn Desk.new() -> Desk { Desk { lines: [], agents: [] } }

// The slots before this are past. A day that hasn't started has none.
pub fn Desk.time_now(self) -> Time { @now else 0 }

// If Now goes back to before a break that time off cut short, that break is unplaced.
pub fn Desk.set_now(edit self, now: Time?) {
  claim @now == now and @agents.size == (old @agents).size

  // Letting the day go on never costs a break its time.
  claim if (now else 0) >= (old self).time_now() {
    every i, agent in old @agents {
      every j, item in agent.shift.breaks { @agents[i].shift.breaks.get(j)?.start == item.start }
    }
  }

  @agents = @agents.map(agent => Agent {
    ..agent,
    shift: agent.shift.with_time_off(agent.shift.time_off, now else 0),
  })

  @now = now
}

pub fn Desk.new_day(self) -> Desk {
  claim result.now is none and result.handed_out is none
  claim result.lines == @lines and result.rules == @rules and result.volume == @volume
  claim result.agents.size == @agents.size
  claim every i, agent in result.agents {
    agent == Agent { ..@agents[i], shift: agent.shift }
      and agent.shift.time_off is none
      and agent.shift.hours == @agents[i].shift.hours
      and agent.shift.breaks == @agents[i].shift.breaks
  }

  agents = @agents.map(agent => Agent { ..agent, shift: agent.shift.without_time_off() })
  Desk { ..self, agents, now: none, handed_out: none }
}

pub fn Desk.line_index(self, id: Int) -> Size {
  @lines.find_where(line => line.id == id) else panic("the desk has no such line")
}

pub fn Desk.line_name(self, id: Int) -> Text { @lines[@line_index(id)].name }

pub fn Desk.unused_line_id(self) -> Int {
  claim every line in @lines { line.id != result }

  unused_id(@lines.map(line => line.id))
}

pub fn Desk.unused_agent_id(self) -> Int {
  claim every agent in @agents { agent.id != result }

  unused_id(@agents.map(agent => agent.id))
}

// An opened file may have any ids, so there may be none above the largest.
fn unused_id(ids: [Int]) -> Int {
  var id = 1
  while ids.has(id) { id += 1 }
  id
}

// Adds a line, or replaces the one that has its id.
pub fn Desk.put_line(edit self, line: Line) {
  match @lines.find_where(other => other.id == line.id) {
    some(index) => @lines[index] = line
    none => @lines.push(line)
  }
}

// A line can't be removed while it's someone's own.
pub fn Desk.can_remove_line(self, id: Int) -> Bool { @agents.all(agent => agent.home != id) }

pub fn Desk.remove_line(edit self, id: Int) {
  require @can_remove_line(id)

  index = @line_index(id)
  @agents = @agents.map(agent => agent.without_skill(id))
  _ = @lines.remove(index)
}

// Adds an agent, or replaces the one who has their id. Returns false if they name an unknown line.
pub fn Desk.put_agent(edit self, agent: Agent) -> ignorable Bool {
  require agent.shift.suits_time_off(@time_now())

  if not has_lines_for(@lines, agent) { return false }
  match @agents.find_where(other => other.id == agent.id) {
    some(index) => @agents[index] = agent
    none => {
      // The id may have been someone else's, and the card that they were given isn't this agent's.
      if edit @handed_out is some(cards) { cards.retain(card => card.agent != agent.id) }
      @agents.push(agent)
    }
  }

  true
}

pub fn Desk.remove_agent(edit self, id: Int) {
  if @agents.find_where(agent => agent.id == id) is some(index) { _ = @agents.remove(index) }
}

// Shorter hours could leave a loan outside the shift, so those have to come by `put_agent`.
pub fn Desk.set_shift(edit self, index: Size, shift: Shift) {
  require index < @agents.size and shift.hours.contains(@agents[index].shift.hours)
  require shift.suits_time_off(@time_now())
  claim never panics

  @agents[index].shift = shift
}

pub fn Desk.with_shift(self, index: Size, shift: Shift) -> Desk {
  claim result.lines == @lines and result.rules == @rules and result.volume == @volume
  claim result.now == @now
  claim result.agents == @agents.with_item_at(index, Agent { ..@agents[index], shift })

  var changed = copy self
  changed.set_shift(index, shift)
  changed
}

// The breaks and trainings that have no time yet, and so take nobody off the phones.
pub fn Desk.unplaced_count(self) -> Int {
  claim result == @agents.sum(
    agent => Int(
      agent.shift.breaks.count(
        item => item.start is none and agent.shift.time_off != agent.shift.hours
      )
    )
  )
  claim (result == 0) == every agent in @agents { agent.shift.has_nothing_to_place() }

  @agents.sum(agent => Int(agent.shift.unplaced_count()))
}

pub spec fn Desk.answering(self, line: Int, slot: Int) -> Int {
  @agents.count(agent => agent.line_at(slot) == line)
}

// How many agents answer each line in a slot, in the order of `lines`.
pub fn Desk.headcounts(self, slot: Int) -> List<Size> {
  claim result.size == @lines.size
  claim every i in 0..@lines.size {
    result[i] == @agents.count(agent => agent.line_at(slot) == @lines[i].id)
  }

  // Nobody is counted twice, and nobody who is on a break, on time off or off shift is counted at
  // all.
  claim result.sum() == @agents.count(agent => agent.shift.is_on_phones(slot))

  var counts: List<Size> = List.filled(@lines.size, 0)
  for agent in @agents {
    if agent.line_at(slot) is some(id) { counts[@line_index(id)] += 1 }
  }

  counts
}

// The whole hours that take in every shift and every call, and nine to five at the least.
pub fn Desk.hours(self) -> Span {
  claim every slot in 0..slots_per_day {
    result.has(slot)
      or (every line in @lines { line.calls[slot] == 0 }
        and every agent in @agents { not agent.shift.hours.has(slot) })
  }

  var from: Int = at(9), to: Int = at(17)
  for slot in 0..slots_per_day {
    has_calls = @lines.any(line => line.calls[slot] > 0)
    if has_calls or @agents.any(agent => agent.shift.hours.has(slot)) {
      (from, to) = (min(from, slot), max(to, slot + 1))
    }
  }

  Span { from: from - from % slots_per_hour, to: to.ceil_div(slots_per_hour) * slots_per_hour }
}
