// What suggestions prefer, worked out plainly from README.md. It shares only the Erlang C formula
// and the headcounts with the code that it checks.
import ./desk { Desk, Rules }
import ./shift { Shift }

// Overload, waiting beyond the target, slots of spacing missed, and waiting. Lower is better.
pub type Merit = (Int, Int, Int, Int)

// How every line does through an agent's shift, if they work this day.
pub fn merit(desk: Desk, agent: Size, day: Shift) -> Merit {
  plan = desk.with_shift(agent, day)
  var overload = 0, beyond_target = 0, waiting = 0
  for slot in day.hours.from..day.hours.to {
    for index, agents in plan.headcounts(slot) {
      line = plan.lines[index]
      demand = line.demand(slot, plan.volume)
      match demand.wait(agents) {
        :no_calls => {}
        :overloaded => overload += demand.excess(agents) + 100
        :average(milliseconds) => {
          waiting += (demand.calls.units * plan.volume * milliseconds).ceil_div(10_000)
          over = milliseconds - line.target_seconds * 1000
          if over > 0 {
            beyond_target += (demand.calls.units * plan.volume * over).ceil_div(10_000)
          }
        }
      }
    }
  }

  (overload, beyond_target, shortfall(desk.rules, day, 0), waiting)
}

// The slots by which a day misses the spacing, if the time either side of lunch is `give` less.
pub fn shortfall(rules: Rules, day: Shift, give: Int) -> Int {
  rests = day.breaks.filter(item => item.kind != :training).filter_map(item => item.span())
  starts = ([day.hours.from] + rests.map(span => span.to)).sorted()
  ends = (rests.map(span => span.from) + [day.hours.to]).sorted()
  var missed = 0
  for i, start in starts { missed += max(0, rules.shortest_stretch - (ends[i] - start)) }

  earliest = day.hours.from + rules.lunch_margin - give
  latest = day.hours.to - rules.lunch_margin + give
  for lunch in day.breaks.filter(item => item.kind == :lunch).filter_map(item => item.span()) {
    missed += max(0, earliest - lunch.from) + max(0, lunch.to - latest)
  }

  missed
}

// How many breaks start at another time than they did.
pub fn breaks_moved(before: Shift, after: Shift) -> Int {
  var moved = 0
  for i, item in before.breaks {
    if item.start != after.breaks[i].start { moved += 1 }
  }

  moved
}
