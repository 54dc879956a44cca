import ./outlook { summarize }
import ./hand

pub view SummaryFigures() {
  live summary = summarize(hand.preview)
  live is_overloaded = @summary.overloaded_slots > 0

  <dl class="figures">
    <div>
      <dt>"Average wait"</dt><dd class.danger={@is_overloaded}>{@summary.average.label()}</dd>
    </div>
    <div>
      <dt>"Worst quarter hour"</dt><dd class.danger={@is_overloaded}>{@summary.worst.label()}</dd>
    </div>
    <div>
      <dt>"Quarter hours overloaded"</dt>
      <dd class.danger={@is_overloaded}>{@summary.overloaded_slots}</dd>
    </div>
    <div>
      <dt>"Others over target"</dt>
      <dd class.warning={@summary.late_slots > 0}>{@summary.late_slots}</dd>
    </div>
  </dl>
}
