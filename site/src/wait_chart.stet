// One line's wait in each slot, above how many agents it has and how many it needs.
import ./calls_text { calls_label }
import ./clock { Span, Time, time_label }
import ./outlook { Estimate }

// How far up the chart the target is drawn, as a percentage.
const target_height = 40

fn bar_height(estimate: Estimate) -> Int {
  match estimate.wait {
    :no_calls => 0
    :average(milliseconds) =>
      min(100, (milliseconds * target_height).ceil_div(estimate.target_seconds * 1000))
    :overloaded => 100
  }
}

fn describe(slot: Int, estimate: Estimate) -> Text {
  calls = calls_label(estimate.demand.calls)
  staffing = "{estimate.agents} on the phones, {estimate.agents_needed()} needed"
  "{time_label(slot)}: {estimate.wait.label()}. {calls} forecast, {staffing}."
}

pub view WaitChart(line: Int, slots: [Estimate], hours: Span, now: Time) {
  <div class="lane">
    <div class="lane-name quiet">"Wait"</div>
    <div class="cells chart">
      for slot in hours.from..hours.to {
        text = describe(slot, slots[slot])
        <div
          class="column is-{slots[slot].status().name}"
          class.is-past={slot < now}
          id="wait-{line}-{slot}"
          tabindex="-1"
          role="img"
          aria-label={text}
          data-tip={text}
        >
          <div class="bar" style.height="{bar_height(slots[slot])}%">
            if slots[slot].wait is :overloaded { "!" }
          </div>
        </div>
      }
      <div class="target" style.bottom="{target_height}%"><span>"target"</span></div>
    </div>
  </div>
  <div class="lane" aria-hidden="true">
    <div class="lane-name quiet">"On the phones"</div>
    <div class="cells counts staffed">
      for slot in hours.from..hours.to {
        <span class="is-{slots[slot].status().name}" class.is-past={slot < now}>
          {slots[slot].agents}
        </span>
      }
    </div>
  </div>
  <div class="lane" aria-hidden="true">
    <div class="lane-name quiet">"Needed"</div>
    <div class="cells counts needed">
      for slot in hours.from..hours.to {
        <span class.is-past={slot < now}>{slots[slot].agents_needed()}</span>
      }
    </div>
  </div>
}
