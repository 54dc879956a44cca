// What Suggest breaks moved once the day had started, so that the lead can tell those agents.
import ./clock { Time, time_label }
import ./plan
import ./suggest { Move }

var latest: List<Move> = []
var plan_version = 0

// Any later change to the plan could make the list untrue.
live moves: List<Move> = if @plan_version == plan.version { @latest } else { [] }

pub fn show(made: [Move]) {
  @latest = made
  @plan_version = plan.version
}

pub view MoveList() {
  if @moves.is_empty() { return }
  <section class="moves" aria-label="Suggested moves">
    <h2>"Suggest breaks moved"</h2>
    <ul>
      for i, move in @moves key i {
        <li>
          <strong>{move.name}</strong>
          ": {move.kind.label}, {start_label(move.from)} → {start_label(move.to)}"
        </li>
      }
    </ul>
  </section>
}

fn start_label(start: Time?) -> Text { time_label(start else return "not placed") }
