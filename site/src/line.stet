// A product's phone line, and its forecast of calls.
import ./agent { Name }
import ./clock { Span, slots_per_day }
import ./erlang { CallSeconds, Calls, Demand, Volume, most_calls }

pub type TargetSeconds = Int where 1 <= it <= 3600, "must be from 1 to 3600 seconds"

// The calls that are expected in each slot of the day.
pub type Forecast = List<Calls> where it.size == slots_per_day

// Any total that a forecast can have.
pub type DayCalls = Int
  where 0 <= it <= most_calls * slots_per_day, "must be a whole number from 0 to 959904"

pub data Line {
  key id: Int,
  name: Name,
  call_seconds: CallSeconds,
  target_seconds: TargetSeconds,
  calls: Forecast,
}

pub fn Line.demand(self, slot: Int, volume: Volume) -> Demand {
  Demand { calls: @calls[slot], call_seconds: @call_seconds, volume }
}

pub fn Line.total_calls(self) -> DayCalls {
  claim never panics

  @calls.sum(count => Int(count))
}

// Shares a day's calls among its hours, with a peak in the morning and a lower one after lunch.
// It's none if a quarter hour would get more calls than it can hold.
pub fn typical_day(total: DayCalls, hours: Span) -> Forecast? {
  // A slot with no calls needs nobody, so a gap while the line is open could go unanswered.
  claim if result is some(calls) {
    every slot in 0..slots_per_day { (calls[slot] > 0) == (total > 0 and hours.has(slot)) }
  }

  weights = List.filled_by(hours.length(), i => busyness((F64(i) + 0.5) / F64(hours.length())))
  whole = weights.sum()

  // What each slot rounds off is carried to the next, so that the calls add up to the total.
  var calls: List<Calls> = List.filled(slots_per_day, 0), carried = 0
  for i, weight in weights {
    share = total * weight + carried
    calls[hours.from + i] = try Calls.of(share / whole)
    carried = share % whole
  }

  calls
}

// `progress` goes from 0 as the line opens to 1 as it closes.
fn busyness(progress: F64) -> Int {
  (30.0 + 70.0 * peak(progress - 0.3) + 58.0 * peak(progress - 0.68)).to_int_clamped(1, 200)
}

fn peak(distance: F64) -> F64 { (-36.0 * distance * distance).exp() }
