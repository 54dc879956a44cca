// The dialogs that set a phone line up.
import ./agent { Name }
import ./calls_text { calls_text, read_total }
import ./clock { Span, Time, slots_per_day }
import ./erlang { CallSeconds, most_calls }
import ./form_parts { FormDialog, TimeSelect }
import ./line { Forecast, Line, TargetSeconds, fewest_calls, most_day_calls, typical_day }
import ./plan

// `existing` is none for a new line. `on.saved` is given the line's id.
pub view LineForm(existing: Line?, on.saved: Int, on.close) {
  var name: Text = existing?.name else ""
  var length: CallSeconds = existing?.call_seconds else 300
  var target: TargetSeconds = existing?.target_seconds else 60
  var mistake = ""

  fn save() {
    product = Name.of(@name.trim()) else {
      @mistake = "Give the line a name."
      return
    }

    id = existing?.id else plan.current.unused_line_id()
    calls: Forecast = existing?.calls else List.filled(slots_per_day, 0)
    changed = Line { id, name: product, call_seconds: @length, target_seconds: @target, calls }
    plan.change(it => it.put_line(changed))
    on.saved(id)
    on.close()
  }

  <FormDialog
    title={existing?.name else "New line"}
    mistake={@mistake}
    on.save={save()}
    on.close={on.close()}
  >
    <label>"Product" <input autofocus autocomplete="off" value={edit @name}/></label>
    <label>
      "Average call, in seconds"
      <input
        aria-label="Average call, in seconds"
        inputmode="numeric"
        required
        value={edit @length}
      />
      <small>"Include the time spent writing it up."</small>
    </label>
    <label>
      "Target wait, in seconds"
      <input
        aria-label="Target wait, in seconds"
        inputmode="numeric"
        required
        value={edit @target}
      />
      <small>"A quarter hour is at risk if its average wait is longer than this."</small>
    </label>
  </FormDialog>
}

pub view SpreadForm(chosen: Line, on.close) {
  var typed = calls_text(chosen.total_calls())
  var from: Time = plan.current.hours().from
  var to: Time = plan.current.hours().to
  var mistake = ""

  fn save() {
    total = read_total(@typed) catch e {
      @mistake = match e {
        :not_a_total => "The total has to be a number from 0 to {calls_text(most_day_calls)}."
        :could_be_thousands =>
          "That point could mark thousands. Leave the point out, or give two decimals at most."
      }

      return
    }

    hours = Span.between(@from, @to) else {
      @mistake = "The line has to close after it opens."
      return
    }

    calls = typical_day(total, hours) catch e {
      @mistake = match e {
        :too_small => "That's too few to give every quarter hour {fewest_calls} calls."
        :too_large => "That would put more than {most_calls} calls in a quarter hour."
      }

      return
    }

    changed = Line { ..chosen, calls }
    plan.change(it => it.put_line(changed))
    on.close()
  }

  <FormDialog
    title="Fill {chosen.name} from a total"
    mistake={@mistake}
    on.save={save()}
    on.close={on.close()}
  >
    <p class="muted">
      "This replaces the forecast with a typical day, which peaks in the morning and again after lunch."
    </p>
    <label>
      "Calls in the day" <input autofocus inputmode="decimal" required value={edit @typed}/>
    </label>
    <div class="field-row">
      <label>"Opens" <TimeSelect time={edit @from}/></label>
      <label>"Closes" <TimeSelect time={edit @to}/></label>
    </div>
  </FormDialog>
}
