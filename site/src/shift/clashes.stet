// Which breaks keep their places when a change to a shift makes some of them clash.
part of shift

// Of two breaks that clash, the one that comes first here keeps its place.
type Precedence = begun_and_pinned | begun | pinned | ordinary

fn Break.precedence(self, time_off: Span?, now: Time) -> Precedence {
  match (@has_begun(time_off, now), @is_pinned) {
    (true, true) => :begun_and_pinned
    (true, false) => :begun
    (false, true) => :pinned
    (false, false) => :ordinary
  }
}

// Keeps each break where it is if it fits there, and otherwise leaves it to be placed again.
pub fn Shift.keeping_what_fits(
  hours: Span,
  breaks: [Break],
  time_off: Span? = none,
  now: Time = 0,
) -> Shift {
  require breaks.size <= most_breaks and has_time_for(hours, time_off)
  claim result.hours == hours and result.time_off == time_off and result.breaks.size == breaks.size
  claim result.suits_time_off(now)
  claim every i, item in breaks { result.breaks[i].is_kept_or_unplaced(item) }
  claim every i, item in breaks {
    result.breaks[i].start == item.start
      or not item.suits(time_off, now)
      or item.is_crowded_out(hours, result.breaks, time_off, now)
  }

  // From the agent's side: a break that they've begun never loses its place to one that they
  // haven't.
  claim every i, item in breaks {
    if result.has_begun(item, now) and item.is_within(hours) and item.suits(time_off, now) {
      result.breaks[i] == item or any other in result.breaks {
        result.has_begun(other, now) and not item.is_apart_from(other)
      }
    }
  }

  // A pinned one gives way only to another pin, or to one that has begun when it hasn't.
  claim every i, item in breaks {
    if item.is_pinned and item.is_within(hours) and item.suits(time_off, now) {
      result.breaks[i].start == item.start or any other in result.breaks {
        not item.is_apart_from(other)
          and (other.is_pinned
            or (result.has_begun(other, now) and not result.has_begun(item, now)))
      }
    }
  }

  claim never panics

  // A break that the time off displaces mustn't crowd out another.
  wanted = breaks.map(item => if item.suits(time_off, now) { item } else { item.moved_to(none) })
  Shift { ..uncrowded(hours, wanted, time_off, now), time_off }
}

fn uncrowded(hours: Span, breaks: [Break], time_off: Span?, now: Time) -> Shift {
  require breaks.size <= most_breaks
  claim result.hours == hours and result.breaks.size == breaks.size
  claim every i, item in breaks { result.breaks[i].is_kept_or_unplaced(item) }
  claim every i, item in breaks { item.is_settled(i, hours, result.breaks, time_off, now) }
  claim never panics

  var kept = breaks.map(item => item.moved_to(none))
  for turn, precedence in Precedence.all {
    invariant kept.size == breaks.size and all_fit(hours, kept)

    for i, item in breaks {
      // Each break that has had its turn is settled, and the others have no place yet.
      invariant every j, tried in breaks { kept[j].is_kept_or_unplaced(tried) }
      invariant every j, tried in breaks {
        if Int(tried.precedence(time_off, now)) < (if j < i { turn + 1 } else { turn }) {
          tried.is_settled(j, hours, kept, time_off, now)
        } else {
          kept[j].start is none
        }
      }

      if item.precedence(time_off, now) == precedence and item.fits(hours, kept) { kept[i] = item }
    }
  }

  Shift.of(hours, kept) else panic("every break that didn't fit has lost its start")
}

fn Break.fits(self, hours: Span, others: [Break]) -> Bool {
  @start is not none and @is_within(hours) and others.all(other => @is_apart_from(other))
}

spec fn all_fit(hours: Span, breaks: [Break]) -> Bool {
  every i, item in breaks {
    item.is_within(hours) and every j, other in breaks { i == j or item.is_apart_from(other) }
  }
}

spec fn Break.is_settled(
  self,
  index: Int,
  hours: Span,
  kept: [Break],
  time_off: Span?,
  now: Time,
) -> Bool {
  kept.get(index)?.start == @start or @is_crowded_out(hours, kept, time_off, now)
}

spec fn Break.is_kept_or_unplaced(self, original: Break) -> Bool {
  @kind == original.kind and @length == original.length and (@start is none or self == original)
}

// The break runs past the shift, or into one that stays and has as good a right to.
spec fn Break.is_crowded_out(self, hours: Span, kept: [Break], time_off: Span?, now: Time) -> Bool {
  not @is_within(hours) or any other in kept {
    not @is_apart_from(other)
      and Int(other.precedence(time_off, now)) <= Int(@precedence(time_off, now))
  }
}
