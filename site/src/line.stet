// A product's phone line, and its forecast of calls.
import json { Json }
import ./agent { Name }
import ./clock { Span, slots_per_day }
import ./erlang { CallCount, CallSeconds, Calls, Demand, Volume, most_calls }
import ./line_v1 { LineV1 }

pub type TargetSeconds = Int where 1 <= it <= 3600, "must be from 1 to 3600 seconds"

// The calls that are expected in each slot of the day.
pub type Forecast = List<Calls> where it.size == slots_per_day

pub const most_day_calls = CallCount(most_calls * slots_per_day)

// Any total that a forecast can have.
pub type DayCalls = CallCount where 0 <= it <= most_day_calls

pub data Line {
  key id: Int,
  name: Name,
  call_seconds: CallSeconds,
  target_seconds: TargetSeconds,
  calls: Forecast,
}

pub Line is Json {
  version = 2
  fn upgrade(take saved: LineV1) -> Line { saved.upgraded() }
}

pub fn Line.demand(self, slot: Int, volume: Volume) -> Demand {
  Demand { calls: @calls[slot], call_seconds: @call_seconds, volume }
}

pub fn Line.total_calls(self) -> DayCalls {
  claim never panics

  CallCount.units(@calls.sum(count => count.units))
}

// The least that a typical day gives a slot in which the line is open.
pub const fewest_calls: Calls = 0.01

pub type BadTotal = too_small | too_large

// Shares a day's calls among its hours, with a peak in the morning and a lower one after lunch.
pub fn typical_day(total: DayCalls, hours: Span) -> Forecast {
  // A slot with no calls needs nobody, so a gap while the line is open could go unanswered.
  claim if succeeds {
    every slot in 0..slots_per_day { (result[slot] > 0) == (total > 0 and hours.has(slot)) }
  }

  claim if succeeds { result.sum(count => count.units) == total.units }
  claim (fails BadTotal.too_small) == (0 < total.units < hours.length())

  var calls: List<Calls> = List.filled(slots_per_day, 0)
  if total == 0 { return calls }
  spare = total - fewest_calls * hours.length()
  if spare < 0 { fail BadTotal.too_small }

  weights = List.filled_by(hours.length(), i => busyness((F64(i) + 0.5) / F64(hours.length())))
  shares = spare.split_by_weights(weights) else panic("every weight is positive")
  for i, share in shares {
    invariant calls.sum(count => count.units) == i + shares[..i].sum(count => count.units)

    calls[hours.from + i] = Calls.of(fewest_calls + share) else fail BadTotal.too_large
  }

  calls
}

// `progress` goes from 0 as the line opens to 1 as it closes.
fn busyness(progress: F64) -> Int {
  (30.0 + 70.0 * peak(progress - 0.3) + 58.0 * peak(progress - 0.68)).to_int_clamped(1, 200)
}

fn peak(distance: F64) -> F64 { (-36.0 * distance * distance).exp() }
