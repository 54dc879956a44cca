// Rests, and the stretches of work between them.
part of shift

pub fn Shift.is_resting(self, slot: Int) -> Bool {
  // Training is work, and a break that isn't placed is no rest.
  claim result
    == (@is_off(slot) or any item in @breaks {
      item.kind != :training and item.start is some(start) and 0 <= slot - start < item.length
    })

  @is_off(slot) or @breaks.any(item => item.kind.is_rest and item.covers(slot))
}

// Any run of the shift that's longer than `limit` has some rest in it.
pub spec fn Shift.rests_often_enough(self, limit: Length) -> Bool {
  every first in @hours.from..@hours.to - limit { @rests_within(first, limit) }
}

spec fn Shift.rests_within(self, first: Int, limit: Length) -> Bool {
  any slot in first..=first + limit { @is_resting(slot) }
}

// The stretches of work that go on for longer than `limit` without a rest.
pub fn Shift.long_stretches(self, limit: Length) -> List<Span> {
  claim result.is_empty() == @rests_often_enough(limit)

  var found = List<Span>(), from: Time = @hours.from
  for slot in @hours.from..@hours.to {
    invariant every worked in from..slot { not @is_resting(worked) }
    invariant if found.is_empty() {
      every first in @hours.from..from { @rests_within(first, limit) }
    }

    if @is_resting(slot) {
      if slot - from > limit { found.push(Span { from, to: slot }) }
      from = slot + 1
    }
  }

  if @hours.to - from > limit { found.push(Span { from, to: @hours.to }) }
  found
}
