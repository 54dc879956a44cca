// The Erlang C estimate of waiting, for one phone line in one quarter hour.

pub const most_calls = 9999

// A forecast is an average, so it may have a fraction of a call. Its `units` are hundredths.
pub type CallCount = Decimal(2)

// The calls in one quarter hour.
pub type Calls = CallCount where 0 <= it <= most_calls, "must be a number from 0 to 9999"
pub type CallSeconds = Int where 1 <= it <= 7200, "must be from 1 to 7200 seconds"

// How many calls really come, as a percentage of the forecast.
pub type Volume = Int where 50 <= it <= 200

pub data Demand { calls: Calls, call_seconds: CallSeconds, volume: Volume = 100 }

// An overloaded queue grows for as long as the overload lasts, so that case has no wait to show.
pub type Wait = no_calls | average(milliseconds: Int) | overloaded

// Work is counted in ten-thousandths of a second, so that whole numbers decide what's an overload,
// and rounding never does.
pub const work_per_second = 10_000

// How much one agent can do in a quarter hour.
const work_per_agent = 900 * work_per_second

// No line that keeps up can reach this, so it only gives the conversion from a float a bound.
const longest_wait = 100_000_000_000_000

fn Demand.work(self) -> Int { @calls.units * @call_seconds * @volume }

// The work that's left when the agents have done all they can. It's negative if they have time
// over.
pub fn Demand.excess(self, agents: Size) -> Int { @work() - agents * work_per_agent }

// The total if every caller who really comes waits this long, rounded up.
pub fn Demand.over_all_callers(self, milliseconds: Int) -> Int {
  // A line that's all but full has a wait so long that the plain product could overflow.
  milliseconds.mul_div(@calls.units * @volume, 100 * 100, :ceiling)
    else panic("no desk has that many agents")
}

// How long the average caller waits to be answered.
pub fn Demand.wait(self, agents: Size) -> Wait {
  // A line is overloaded just when its calls bring at least as much talk as its agents have time.
  claim (result is :overloaded)
    == (@calls > 0 and @calls.units * @call_seconds * @volume >= agents * 15 * 60 * 100 * 100)
  claim (result is :no_calls) == (@calls == 0)

  // Callers to a line that nobody answers are never promised a wait.
  claim if agents == 0 { result is not :average(_) }

  if @calls == 0 { return :no_calls }
  if @excess(agents) >= 0 { return :overloaded }
  :average(@steady_wait(agents, @blocking(agents)))
}

// How many agents the calls would keep busy.
fn Demand.load(self) -> F64 { F64(@work()) / F64(work_per_agent) }

// Erlang B, the chance that every agent is busy if callers can't queue. Erlang C is worked out from
// this, one agent at a time, since the textbook's factorials soon overflow.
fn Demand.blocking(self, agents: Size) -> F64 {
  var chance = 1.0
  for count in 1..=agents { chance = @next_blocking(chance, count) }
  chance
}

fn Demand.next_blocking(self, with_one_fewer: F64, agents: Int) -> F64 {
  @load() * with_one_fewer / (F64(agents) + @load() * with_one_fewer)
}

// Erlang C's average wait in milliseconds, which only means something if the agents keep up.
fn Demand.steady_wait(self, agents: Size, blocking: F64) -> Int {
  chance_of_waiting = F64(agents) * blocking / (F64(agents) - @load() * (1.0 - blocking))
  seconds = chance_of_waiting * F64(@call_seconds) / (F64(agents) - @load())
  (seconds * 1000.0).round().to_int_clamped(0, longest_wait)
}

// Any wait is worse than having no calls, and an overload is worse than any wait.
pub spec fn Wait.is_at_most(self, other: Wait) -> Bool {
  if (self, other) is (:average(shorter), :average(longer)) { return shorter <= longer }
  self is :no_calls or other is :overloaded
}

pub fn Wait.meets(self, target_seconds: Int) -> Bool {
  match self {
    :no_calls => true
    :average(milliseconds) => milliseconds <= target_seconds * 1000
    :overloaded => false
  }
}

// The fewest agents who would keep the average wait within the target.
pub fn Demand.agents_needed(self, target_seconds: Size) -> Size {
  if @calls == 0 { return 0 }
  var agents: Size = @work() / work_per_agent + 1
  var blocking = @blocking(agents)
  while @steady_wait(agents, blocking) > target_seconds * 1000 {
    agents += 1
    blocking = @next_blocking(blocking, agents)
  }

  agents
}

// Waits are rounded up, so that one which misses its target never reads as if it met it.
pub fn Wait.label(self) -> Text {
  claim if self is :overloaded { result == "Overloaded" }

  match self {
    :no_calls => "No calls"
    :average(milliseconds) => seconds_label(milliseconds.ceil_div(1000))
    :overloaded => "Overloaded"
  }
}

pub fn seconds_label(total: Int) -> Text {
  match (total / 60, total % 60) {
    (0, seconds) => "{seconds} s"
    (minutes, 0) => "{minutes} min"
    (minutes, seconds) => "{minutes} min {seconds} s"
  }
}
