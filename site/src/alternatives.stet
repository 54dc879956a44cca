// Every place that one break could go, and what each would mean.
import ./clock { Length, Span, Time }
import ./comfort { strain }
import ./cost { Absences, Cost, absences_foresee_each_change, waiting_added }
import ./desk { Desk }
import ./erlang { Wait }
import ./harm { does_no_harm, ranking_no_worse_does_no_harm }
import ./outlook { wait_of, worst_wait }
import ./rank { Rank }
import ./shift { Shift, every_break_is_whole }

// A break, by its agent's position on the desk and its own position in their shift.
pub data BreakRef { agent: Size, item: Size }

// The agent's day with the break at `start`, or unplaced. It's none if that isn't allowed.
pub fn BreakRef.day_with(self, desk: Desk, start: Time?) -> Shift? {
  desk.agents[@agent].shift.after_move(@item, start, desk.time_now())
}

pub fn BreakRef.has_begun(self, desk: Desk) -> Bool {
  shift = desk.agents[@agent].shift
  shift.has_begun(shift.breaks[@item], desk.time_now())
}

pub fn BreakRef.is_excused(self, desk: Desk) -> Bool {
  shift = desk.agents[@agent].shift
  shift.is_excused(shift.breaks[@item])
}

// The break is placed, and its present start is one of those that are offered.
spec fn BreakRef.may_stay(self, desk: Desk) -> Bool {
  desk.agents[@agent].shift.breaks[@item].start is not none
    and not @has_begun(desk)
    and not @is_excused(desk)
}

pub data Alternative {
  span: Span,
  // The agent's day with the break here.
  shift: Shift,
  // What the break adds here, compared with not taking it at all.
  cost: Cost,
  // The worst wait on the agent's line while they're away.
  worst: Wait,
  // These two are for the whole day, and choose the star.
  strain: Int,
  rank: Rank,
  // The break is here now.
  is_current: Bool,
}

// The agent's day is as it was, but that the held break takes up just the span.
spec fn Alternative.moves_only(self, desk: Desk, held: BreakRef) -> Bool {
  held.day_with(desk, @span.from) == @shift and @shift.breaks[held.item].span() == @span
}

// `worst` is what the board shows once the break is here: the worst wait during it, on whichever
// line the agent would have answered in each slot.
spec fn Alternative.foresees_board(self, desk: Desk, held: BreakRef) -> Bool {
  opaque
  agent = desk.agents[held.agent]
  if @shift.hours != agent.shift.hours or not @shift.suits_time_off(desk.time_now()) {
    return false
  }

  after = desk.with_shift(held.agent, @shift)
  is_reached = any slot in @span.from..@span.to {
    any line in desk.lines {
      line.id == agent.post_at(slot) and wait_of(after, line, slot) == @worst
    }
  }

  is_reached and every slot in @span.from..@span.to {
    every line in desk.lines {
      line.id != agent.post_at(slot)
        or (wait_of(after, line, slot) is some(wait) and wait.is_at_most(@worst))
    }
  }
}

spec fn Alternative.counts_added_waiting(self, desk: Desk, held: BreakRef) -> Bool {
  @cost.waiting == range_list(@span.from, @span.to)
    .sum(slot => waiting_added(desk, desk.agents[held.agent], slot))
}

// It's none if the break can't go at `start`.
fn alternative_at(desk: Desk, held: BreakRef, absences: Absences, start: Time) -> Alternative? {
  require held.agent < desk.agents.size and held.item < desk.agents[held.agent].shift.breaks.size
  proved require absences.describes(desk, held.agent) and absences.prices(desk, held.agent)
  claim if result is some(option) { option.counts_added_waiting(desk, held) }
  claim if result is some(option) {
    option.moves_only(desk, held) and option.foresees_board(desk, held)
  }

  current = desk.agents[held.agent].shift
  shift = try held.day_with(desk, start)
  span = Span { from: start, to: start + current.breaks[held.item].length }

  // The agent is off the phones in every slot of the break.
  prove every slot in span.from..span.to {
    shift.hours.has(slot)
      and absences.during(span)[slot - span.from] == absences.estimate(shift, slot)
  } by {
    every_break_is_whole(shift, held.item, slot)
  }

  prove every slot in span.from..span.to {
    every line in desk.lines {
      if line.id == desk.agents[held.agent].post_at(slot) {
        wait_of(desk.with_shift(held.agent, shift), line, slot)
          == absences.during(span)[slot - span.from].wait
      }
    }
  } by {
    absences_foresee_each_change(desk, held.agent, absences, shift, line, slot)
  }

  Alternative {
    span,
    cost: absences.cost(span),
    worst: worst_wait(absences.during(span)),
    strain: strain(desk.rules, shift),
    rank: Rank(absences, desk, shift),
    is_current: current.breaks[held.item].start == start,
    shift,
  }
}

pub fn for_break(desk: Desk, held: BreakRef) -> List<Alternative> {
  require held.agent < desk.agents.size and held.item < desk.agents[held.agent].shift.breaks.size
  claim every option in result { option.shift.has_breaks_of(desk.agents[held.agent].shift) }
  claim if held.may_stay(desk) {
    any here in result { here.is_current }
  }

  claim every option in result {
    option.moves_only(desk, held) and option.foresees_board(desk, held)
  }

  claim every option in result { option.counts_added_waiting(desk, held) }

  // Every start that the break may be moved to is offered.
  claim every start: Time {
    held.day_with(desk, start) is none or any option in result { option.span.from == start }
  }

  // No start that ranks as well as the present one does any harm.
  claim every here in result {
    if here.is_current {
      here.shift == desk.agents[held.agent].shift and every option in result {
        if option.rank.order() <= here.rank.order() {
          does_no_harm(desk.with_shift(held.agent, option.shift), desk)
        }
      }
    }
  }

  current = desk.agents[held.agent].shift
  absences = Absences(desk, held.agent)
  var found = List<Alternative>()
  for start in current.hours.from..current.hours.to {
    invariant every option in found {
      option.shift.has_breaks_of(current)
        and option.rank.reflects(absences, option.shift, desk.time_now())
        and (option.shift == current or not option.is_current)
    }

    invariant every tried: Time {
      if tried < start and held.day_with(desk, tried) is not none {
        any option in found { option.span.from == tried }
      }
    }

    invariant if current.breaks[held.item].start is some(origin)
        and origin < start
        and held.may_stay(desk) {
      any here in found { here.is_current }
    }

    found.push(alternative_at(desk, held, absences, start) else continue)
  }

  prove every here in found {
    every option in found {
      if here.is_current and option.rank.order() <= here.rank.order() {
        does_no_harm(desk.with_shift(held.agent, option.shift), desk)
      }
    }
  } by {
    ranking_no_worse_does_no_harm(desk, held.agent, absences, option.shift, option.rank, here.rank)
  }

  found
}

// The alternative to suggest, from those with the least strain and the one where the break is now.
// There's none if they all leave too long a stretch of work.
pub fn best(options: [Alternative], longest_stretch: Length) -> Alternative? {
  claim if result is some(chosen) {
    options.has(chosen) and chosen.shift.rests_often_enough(longest_stretch)
  }

  claim if result is none {
    every option in options { not option.shift.rests_often_enough(longest_stretch) }
  }

  // The star never ranks worse than staying put.
  claim every here in options {
    if here.is_current and here.shift.rests_often_enough(longest_stretch) {
      result is some(chosen) and chosen.rank.order() <= here.rank.order()
    }
  }

  allowed = options.filter(option => option.shift.long_stretches(longest_stretch).is_empty())
  least_strain = try allowed.map(option => option.strain).min()
  choices = allowed.filter(option => option.strain == least_strain or option.is_current)
  choices.min_by(option => option.rank.order())
}

// An excused break costs callers nothing where it is, and suggestions leave it there.
pub fn star(desk: Desk, held: BreakRef, options: [Alternative]) -> Alternative? {
  if held.is_excused(desk) { none } else { best(options, desk.rules.longest_stretch) }
}

pub proof fn the_star_does_no_harm(desk: Desk, held: BreakRef) {
  require held.agent < desk.agents.size and held.item < desk.agents[held.agent].shift.breaks.size
  require desk.agents[held.agent].shift.is_complete(desk.rules.longest_stretch)
  claim if for_break(desk, held) returns options {
    match star(desk, held, options) {
      some(starred) =>
        held.may_stay(desk) and does_no_harm(desk.with_shift(held.agent, starred.shift), desk)
      none => not held.may_stay(desk)
    }
  }
}

// The rests are spaced worse than they have to be, given where the agent's other breaks are.
pub fn Alternative.is_badly_spaced(self, options: [Alternative]) -> Bool {
  options.any(other => other.rank.awkwardness < @rank.awkwardness)
}

// What the break adds to all callers' waits together, in tenths of a minute. An overload has no
// such figure.
pub fn Alternative.added_tenths(self) -> Int? {
  claim (result is none) == (@worst is :overloaded)
  claim if result is some(tenths) {
    (tenths - 1) * 60_000 < @cost.waiting * 10 <= tenths * 60_000
  }

  if @worst is :overloaded { none } else { @cost.waiting.ceil_div(6000) }
}
