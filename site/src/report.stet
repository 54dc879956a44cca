// What the lead is told after Suggest breaks.
import ./agent { Agent }
import ./clock { Length, Time }
import ./comfort { timing_awkwardness }
import ./desk { Desk }
import ./shift { Kind, Shift }

pub data Move { name: Text, kind: Kind, from: Time?, to: Time? }

pub data Report {
  news: Text,
  has_moves: Bool,
  // Moves are listed only once the day has started, when the agents have to be told of them.
  listed_moves: List<Move>,
  warnings: List<Text>,
}

pub fn Report.new(desk: Desk, suggestion: Desk) -> Report {
  moves = list_moves(desk, suggestion)
  Report {
    news: news_of(moves),
    has_moves: not moves.is_empty(),
    listed_moves: if suggestion.now is none { [] } else { moves },
    warnings: lunch_warning(desk, suggestion) + advice_for(suggestion),
  }
}

fn news_of(moves: [Move]) -> Text {
  if moves.is_empty() { return "No better places were found." }
  "Moved {Int(moves.size).with_noun("break", "breaks")}. Undo brings back your plan."
}

// The breaks that have a different start in a suggestion than they had on the desk.
fn list_moves(desk: Desk, suggestion: Desk) -> List<Move> {
  var moves = List<Move>()
  for index, agent in desk.agents {
    for i, item in agent.shift.breaks {
      to = suggestion.agents[index].shift.breaks[i].start
      if to != item.start {
        moves.push(Move { name: agent.name, kind: item.kind, from: item.start, to })
      }
    }
  }

  moves
}

fn lunch_warning(desk: Desk, suggestion: Desk) -> List<Text> {
  agents = given_odd_lunches(desk, suggestion)
  if agents.is_empty() { return [] }
  ["Lunch is now outside the time that the Rules ask for: {names(agents)}."]
}

// Those for whom a suggestion has moved or placed a lunch outside the time that the rules ask for.
fn given_odd_lunches(desk: Desk, suggestion: Desk) -> List<Agent> {
  var found = List<Agent>()
  for index, agent in suggestion.agents {
    for i, item in agent.shift.breaks {
      if item.start == desk.agents[index].shift.breaks[i].start { continue }
      span = item.span() else continue
      if timing_awkwardness(desk.rules, agent.shift.hours, item.kind, span) > 0 {
        found.push(agent)
        break
      }
    }
  }

  found
}

type Obstacle = no_time_left | worked_too_long | no_day_fits

// Why no day fits someone, which is the first that applies. It's none for a day that's complete.
fn obstacle(day: Shift, longest_stretch: Length, now: Time) -> Obstacle? {
  if day.is_complete(longest_stretch) { return none }
  if day.unplaced_count() > 0 and not has_work_left(day, now) { return :no_time_left }

  stretches = day.long_stretches(longest_stretch)
  is_past_mending = stretches.any(stretch => now - stretch.from > longest_stretch)
  if is_past_mending { :worked_too_long } else { :no_day_fits }
}

fn has_work_left(day: Shift, now: Time) -> Bool {
  for slot in max(now, day.hours.from)..day.hours.to {
    if not day.is_resting(slot) { return true }
  }

  false
}

// People in the same position share a message.
fn advice_for(suggestion: Desk) -> List<Text> {
  (limit, now) = (suggestion.rules.longest_stretch, suggestion.time_now())
  Obstacle.all.filter_map(kind => {
    stuck = suggestion.agents.filter(agent => obstacle(agent.shift, limit, now) == kind)
    if stuck.is_empty() { none } else { some(kind.message(stuck)) }
  })
}

fn Obstacle.message(self, stuck: [Agent]) -> Text {
  who = names(stuck)
  (has, gets) = if stuck.size == 1 { ("has", "gets") } else { ("have", "get") }
  match self {
    :no_time_left => "{who} {has} no time left for a break. You can remove it in their form."
    :worked_too_long =>
      "{who} {has} already worked too long a stretch, so {gets} no more suggestions today."
    :no_day_fits => "No day fits the rules for {who}. Try adding a rest, or unpinning a break."
  }
}

fn names(agents: [Agent]) -> Text { agents.map(agent => "{agent.name}").join(", ") }
