// How far the day has got.
import icons { Icon }
import widgets/toasts
import ./clock { Time, slots_per_day, time_label }
import ./plan
import ./risks { still_queuing }

// What to put after the name of a figure that leaves out the past.
pub live from_now = if plan.current.now is some(now) { " from {time_label(now)}" } else { "" }

pub view NowBar() {
  <div class="now-bar row">
    <label for="now">"Now"</label>
    <select id="now" value={plan.current.now} on.change={set_now(value)}>
      <option value="">"Not started"</option>
      for choice in 0..=slots_per_day { <option value={choice}>{time_label(choice)}</option> }
    </select>
    <button disabled={plan.current.new_day() == plan.current} on.click={start_new_day()}>
      <Icon name={icons.sunrise}/>"New day"
    </button>
    if plan.current.now is some(now) {
      <p class="muted">
        "The figures, averages, periods at risk and offers cover only {time_label(now)} onward."
      </p>
    }
  </div>
}

fn set_now(now: Time?) {
  unplaced_before = plan.current.unplaced_count()
  plan.change(it => it.set_now(now))
  unplaced = plan.current.unplaced_count() - unplaced_before
  if unplaced == 0 { return }
  toasts.show(
    "Unplaced {unplaced.with_noun("break", "breaks")} that would run into time off.",
    kind: :warning,
  )
}

fn start_new_day() {
  plan.set(plan.current.new_day())
  toasts.show("Cleared Now, all time off and the record of the cards. Undo brings them back.")
}

pub view QueueWarning() {
  live names = still_queuing(plan.current).map(line => "{line.name}")

  if @names.is_empty() { return }
  <p class="alert warning queue" role="status">
    "Callers may still be queuing on {@names.join(", ")}, after an overload just before "
    "{time_label(plan.current.time_now())}. Waits may be longer than they're shown."
  </p>
}
