// What suggestions prefer, worked out plainly from README.md. It shares only the Erlang C formula
// and the headcounts with the code that it checks.
import ./desk { Desk, Rules }
import ./shift { Break, Shift }

// Overload, slots with calls and nobody on, waiting beyond the target, agents left in an overload
// (negated), slots of spacing missed, and waiting. Lower is better.
pub type Merit = (Int, Int, Int, Int, Int, Int)

// How every line does through what's left of an agent's shift, if they work this day.
pub fn merit(desk: Desk, agent: Size, day: Shift) -> Merit {
  plan = desk.with_shift(agent, day)
  var overload = 0, deserted = 0, beyond_target = 0, left = 0, waiting = 0
  for slot in day.hours.from..day.hours.to {
    if slot < (desk.now else 0) { continue }
    is_on_break = not is_off(day, slot) and day.breaks.any(item => slots_of(item).has(slot))
    for index, agents in plan.headcounts(slot) {
      line = plan.lines[index]
      demand = line.demand(slot, plan.volume)
      if demand.calls > 0 and agents == 0 { deserted += 1 }
      match demand.wait(agents) {
        :no_calls => {}
        :overloaded => {
          overload += demand.excess(agents) + 100
          if is_on_break and line.id == plan.agents[agent].post_at(slot) { left += agents }
        }
        :average(milliseconds) => {
          waiting += (demand.calls.units * plan.volume * milliseconds).ceil_div(10_000)
          over = milliseconds - line.target_seconds * 1000
          if over > 0 {
            beyond_target += (demand.calls.units * plan.volume * over).ceil_div(10_000)
          }
        }
      }
    }
  }

  (overload, deserted, beyond_target, -left, shortfall(desk.rules, day, 0), waiting)
}

// The slots by which a day misses the spacing, if the time either side of lunch is `give` less.
pub fn shortfall(rules: Rules, day: Shift, give: Int) -> Int {
  taken = day.breaks.filter(item => not is_excused(day, item))
  var rests = taken.filter(item => item.kind != :training).filter_map(item => item.span())
  if day.time_off is some(off) { rests.push(off) }
  starts = ([day.hours.from] + rests.map(span => span.to)).sorted()
  ends = (rests.map(span => span.from) + [day.hours.to]).sorted()
  var missed = 0
  for i, start in starts { missed += max(0, rules.shortest_stretch - (ends[i] - start)) }

  earliest = day.hours.from + rules.lunch_margin - give
  latest = day.hours.to - rules.lunch_margin + give
  for lunch in taken.filter(item => item.kind == :lunch).filter_map(item => item.span()) {
    missed += max(0, earliest - lunch.from) + max(0, lunch.to - latest)
  }

  missed
}

// How many breaks start at another time than they did.
pub fn breaks_moved(before: Shift, after: Shift) -> Int {
  var moved = 0
  for i, item in before.breaks {
    if item.start != after.breaks[i].start { moved += 1 }
  }

  moved
}

// Lower is better. Moves only settle a tie until Now is set, and then come before the agents left.
pub type Standing = (Int, Int, Int, Int, Int, Int, Int)

pub fn standing(desk: Desk, agent: Size, day: Shift, original: Shift) -> Standing {
  (overload, deserted, beyond_target, left, spacing, waiting) = merit(desk, agent, day)
  moved = breaks_moved(original, day)
  if desk.now is none {
    return (overload, deserted, beyond_target, left, spacing, waiting, moved)
  }

  (overload, deserted, beyond_target, moved, left, spacing, waiting)
}

// The slots that a break takes.
fn slots_of(item: Break) -> List<Int> {
  start = item.start else return []
  List.filled_by(item.length, i => start + i)
}

fn is_off(day: Shift, slot: Int) -> Bool { day.time_off is some(off) and off.from <= slot < off.to }

fn is_excused(day: Shift, item: Break) -> Bool {
  item.start is not none and slots_of(item).all(slot => is_off(day, slot))
}

// Suggestions leave a break that is excused or has begun.
pub fn must_stay(desk: Desk, day: Shift, item: Break) -> Bool {
  is_excused(day, item) or slots_of(item).any(slot => slot < (desk.now else 0))
}

// Whether a break may be offered or suggested where it is.
pub fn may_be_given(desk: Desk, day: Shift, item: Break) -> Bool {
  slots_of(item).all(slot => slot >= (desk.now else 0) and not is_off(day, slot))
}
