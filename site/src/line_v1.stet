// A line as earlier plans saved it, when calls were whole numbers.
import json { Json }
import ./agent { Name }
import ./clock { slots_per_day }
import ./erlang { CallCount, CallSeconds, most_calls }
import ./line { Line, TargetSeconds }

type WholeCalls = Int where 0 <= it <= most_calls
type WholeForecast = List<WholeCalls> where it.size == slots_per_day

pub data LineV1 {
  key id: Int,
  name: Name,
  call_seconds: CallSeconds,
  target_seconds: TargetSeconds,
  calls: WholeForecast,
}

pub LineV1 is Json

pub fn LineV1.upgraded(self) -> Line {
  claim result.id == @id and result.name == @name
  claim result.call_seconds == @call_seconds and result.target_seconds == @target_seconds
  claim every slot in 0..slots_per_day { result.calls[slot].units == @calls[slot] * 100 }

  Line {
    id: @id,
    name: @name,
    call_seconds: @call_seconds,
    target_seconds: @target_seconds,
    calls: @calls.map(count => CallCount(count)),
  }
}
