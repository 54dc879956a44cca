// What to tell the lead after Suggest breaks, about those whom no day fits.
import ./agent { Agent }
import ./clock { Length, Time }
import ./desk { Desk }
import ./shift { Shift }

type Obstacle = no_time_left | worked_too_long | no_day_fits

// The first that applies. It's none for a day that's complete.
fn obstacle(day: Shift, longest_stretch: Length, now: Time) -> Obstacle? {
  if day.is_complete(longest_stretch) { return none }
  if day.unplaced_count() > 0 and not has_work_left(day, now) { return :no_time_left }

  stretches = day.long_stretches(longest_stretch)
  is_past_mending = stretches.any(stretch => now - stretch.from > longest_stretch)
  if is_past_mending { :worked_too_long } else { :no_day_fits }
}

fn has_work_left(day: Shift, now: Time) -> Bool {
  for slot in max(now, day.hours.from)..day.hours.to {
    if not day.is_resting(slot) { return true }
  }

  false
}

// People in the same position share a message.
pub fn advice_for(suggestion: Desk) -> List<Text> {
  (limit, now) = (suggestion.rules.longest_stretch, suggestion.time_now())
  Obstacle.all.filter_map(kind => {
    stuck = suggestion.agents.filter(agent => obstacle(agent.shift, limit, now) == kind)
    if stuck.is_empty() { none } else { some(kind.message(stuck)) }
  })
}

fn Obstacle.message(self, stuck: [Agent]) -> Text {
  who = names(stuck)
  (has, gets) = if stuck.size == 1 { ("has", "gets") } else { ("have", "get") }
  match self {
    :no_time_left => "{who} {has} no time left for a break. You can remove it in their form."
    :worked_too_long =>
      "{who} {has} already worked too long a stretch, so {gets} no more suggestions today."
    :no_day_fits => "No day fits the rules for {who}. Try adding a rest, or unpinning a break."
  }
}

pub fn names(agents: [Agent]) -> Text { agents.map(agent => "{agent.name}").join(", ") }
