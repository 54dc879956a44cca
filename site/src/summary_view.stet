import ./outlook { summarize }
import ./hand
import ./plan

pub view SummaryFigures() {
  live summary = summarize(hand.preview)
  live is_overloaded = @summary.overloaded_slots > 0

  <dl class="figures">
    <div>
      <dt>"Average wait"</dt><dd class.danger={@is_overloaded}>{@summary.average.label()}</dd>
    </div>
    <div>
      <dt>"Worst quarter hour"</dt><dd class.danger={@is_overloaded}>{@summary.worst.label()}</dd>
    </div>
    <div>
      <dt>"Quarter hours overloaded"</dt>
      <dd class.danger={@is_overloaded}>{@summary.overloaded_slots}</dd>
    </div>
    <div>
      <dt>"Others over target"</dt>
      <dd class.warning={@summary.late_slots > 0}>{@summary.late_slots}</dd>
    </div>
  </dl>
}

// The figures count a held break where it's being tried. The note keeps its room even if that's the
// last one, so that the board doesn't move under the pointer.
pub view LeftOutNote() {
  live count = hand.preview.unplaced_count()

  if plan.current.unplaced_count() == 0 { return }
  <p class="left-out warning" class.is-void={@count == 0}>
    if @count > 1 {
      "{@count} breaks aren't placed, so the figures leave them out."
    } else {
      "1 break isn't placed, so the figures leave it out."
    }
  </p>
}
