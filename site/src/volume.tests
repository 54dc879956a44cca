// The volume that's chosen on the board means nothing but that more or fewer calls come.
import ./alternatives { BreakRef, for_break }
import ./desk { Desk }
import ./fixtures { drawn_desk, multiply_calls }
import ./line { Line }
import ./offer { find_offer }
import ./outlook { summarize }
import ./risks { find_risks }
import ./suggest { suggest_breaks }

type Tenths = Int where 5 <= it <= 20

// A drawn desk with short calls, and `times` as many of them.
fn multiplied(seed: u32, times: Int) -> Desk {
  var desk = drawn_desk(seed)
  for line in copy desk.lines { desk.put_line(Line { ..line, call_seconds: 30 }) }
  multiply_calls(edit desk, times)
  desk
}

test "a volume gives the same answers as a forecast of that many calls" (
  seed: u32,
  tenths: Tenths,
) {
  var by_volume = multiplied(seed, 10)
  by_volume.volume = tenths * 10
  by_forecast = multiplied(seed, tenths)

  expect summarize(by_volume) == summarize(by_forecast)
  expect find_risks(by_volume) == find_risks(by_forecast)
  expect suggest_breaks(by_volume).agents == suggest_breaks(by_forecast).agents
  for risk in find_risks(by_volume) {
    expect find_offer(by_volume, risk) == find_offer(by_forecast, risk)
  }

  for agent in 0..by_volume.agents.size {
    held = BreakRef { agent, item: 0 }
    expect for_break(by_volume, held) == for_break(by_forecast, held)
  }
}
