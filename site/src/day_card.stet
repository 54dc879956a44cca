// An agent's day, as the list that's on their card.
import ./agent { Agent }
import ./clock { Span }
import ./desk { Desk, HandedCard }
import ./shift { Kind }

pub type Duty = phones(line: Int) | away(Kind) | off
pub data Entry { span: Span, duty: Duty }

pub fn duty_at(agent: Agent, slot: Int) -> Duty {
  if agent.shift.is_off(slot) { return :off }
  match agent.shift.breaks.first_where(item => item.covers(slot)) {
    some(item) => :away(item.kind)
    none => :phones(agent.post_at(slot))
  }
}

pub fn entries(agent: Agent) -> List<Entry> {
  // A card covers the whole shift, and puts the agent on a line just when they're counted on it.
  claim every slot in agent.shift.hours.from..agent.shift.hours.to {
    result.any(entry => entry.span.has(slot))
  }

  claim every entry in result {
    every slot in entry.span.from..entry.span.to { agent.line_at(slot) == entry.duty.line() }
  }

  // It names each break and any time off for what it is, and each entry starts as the one before it
  // ends.
  claim every entry in result { entry.names_its_break(agent) }
  claim every entry in result {
    every slot in entry.span.from..entry.span.to {
      (entry.duty is :off) == agent.shift.is_off(slot)
    }
  }

  claim every i in 1..result.size { result[i - 1].span.to == result[i].span.from }

  var found = List<Entry>()
  for slot in agent.shift.hours.from..agent.shift.hours.to {
    invariant if found.last() is some(latest) { latest.span.to == slot }

    duty = duty_at(agent, slot)
    if found.last() is some(last) and last.duty == duty {
      found[found.size - 1].span.to = slot + 1
    } else {
      found.push(Entry { span: Span { from: slot, to: slot + 1 }, duty })
    }
  }

  found
}

spec fn Entry.names_its_break(self, agent: Agent) -> Bool {
  :away(kind) = @duty else return true
  every slot in @span.from..@span.to {
    any item in agent.shift.breaks { item.kind == kind and item.covers(slot) }
  }
}

spec fn Duty.line(self) -> Int? {
  if self is :phones(line) { line } else { none }
}

pub fn Duty.label(self, desk: Desk) -> Text {
  match self {
    :phones(line) => "{desk.line_name(line)} calls"
    :away(kind) => kind.label
    :off => "Off"
  }
}

// What's wrong with the day, which its card shouldn't hide.
pub fn cautions(desk: Desk, agent: Agent) -> List<Text> {
  claim result.is_empty()
    == (agent.shift.rests_often_enough(desk.rules.longest_stretch)
      and agent.shift.has_nothing_to_place())

  unplaced = agent.shift.breaks.filter(item => agent.shift.needs_place(item))
  stretches = agent.shift.long_stretches(desk.rules.longest_stretch)
  unplaced.map(item => "{item.kind.label} ({clock.length_label(item.length)}) has no time yet.")
    + stretches.map(stretch => "{stretch.label()} is too long without a rest.")
}

pub fn rows(desk: Desk, agent: Agent) -> List<Text> {
  entries(agent).map(entry => "{entry.span.label()} {entry.duty.label(desk)}")
}

pub fn mark_handed_out(edit desk: Desk) {
  claim desk.handed_out is not none and desk.agents == old desk.agents
  claim every agent in desk.agents {
    if is_changed(desk, agent) returns is_marked { not is_marked }
  }

  desk.handed_out =
    desk.agents.map(agent => HandedCard { agent: agent.id, rows: rows(desk, agent) })
}

// The cards have been handed out, and the agent wasn't given one that reads as theirs does now.
pub fn is_changed(desk: Desk, agent: Agent) -> Bool {
  cards = desk.handed_out else return false
  not cards.has(HandedCard { agent: agent.id, rows: rows(desk, agent) })
}

// The card as plain text, to paste into a chat or an email.
pub fn as_message(desk: Desk, agent: Agent) -> Text {
  var lines: List<Text> = ["{agent.name}, {agent.shift.hours.label()}"]
  if is_changed(desk, agent) { lines.push("Changed") }
  (lines + rows(desk, agent) + cautions(desk, agent)).join("\n")
}
