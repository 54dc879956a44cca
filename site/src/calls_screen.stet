// The phone lines and their forecasts.
import icons { Icon }
import widgets/tabs
import widgets/toasts
import ./calls_text { calls_text }
import ./clicks { is_first_press }
import ./erlang { seconds_label }
import ./forecast_view { ForecastChart, ForecastSheet }
import ./line { Line }
import ./line_forms { LineForm, SpreadForm }
import ./plan
import ./sheet_hours { shown_hours }

pub view CallsScreen() {
  var chosen_id: Int? = none
  var is_adding = false
  live lines = plan.current.lines
  live chosen = @lines.first_where(it => it.id == @chosen_id) else @lines.first()

  <div class="toolbar">
    <hgroup>
      <h2>"Calls"</h2>
      <p>
        "Type each quarter hour's calls, paste a column from a spreadsheet, or fill from a total."
      </p>
    </hgroup>
    <button class="primary" on.click={@is_adding = true}>
      <Icon name={icons.plus}/>"Add a line"
    </button>
  </div>
  if @chosen is some(chosen) {
    <tabs.Tabs
      id="lines"
      aria-label="Lines"
      items={@lines}
      selected={chosen}
      on.select={@chosen_id = value.id}
    >
      view label(item) { {item.name} }
    </tabs.Tabs>
    <tabs.Panel id="lines" class="line-setup">
      <LineSetup key={chosen.id} chosen={chosen}/>
    </tabs.Panel>
  } else {
    <p class="empty">"Add a phone line for each product that you support."</p>
  }
  if @is_adding {
    <LineForm
      key="new"
      existing={none}
      on.saved={@chosen_id = value}
      on.close={@is_adding = false}
    />
  }
}

type Form = details | spread

view LineSetup(chosen: Line) {
  var open: Form? = none
  live hours = shown_hours()

  <div class="sheet stack">
    <dl class="figures">
      <div><dt>"Calls forecast"</dt><dd>{calls_text(chosen.total_calls())}</dd></div>
      <div><dt>"Average call"</dt><dd>{seconds_label(chosen.call_seconds)}</dd></div>
      <div><dt>"Target wait"</dt><dd>{seconds_label(chosen.target_seconds)}</dd></div>
    </dl>
    <ForecastChart chosen={chosen} hours={@hours.on_chart}/>
    <label>
      <input
        type="checkbox"
        role="switch"
        checked={@hours.is_all_day}
        on.change={@hours.set_all_day(checked)}
      />
      "Show all 24 hours"
    </label>
    <div class="row">
      <button on.click={@open = :details}>"Edit the line"</button>
      <button on.click={@open = :spread}>"Fill from a total"</button>
      <button class="ghost end" on.click={if is_first_press(event) { remove(chosen) }}>
        "Remove the line"
      </button>
    </div>
    if plan.current.volume != 100 {
      <p class="alert">
        "The waits assume {plan.current.volume}% of these calls, as set on the board."
      </p>
    }
  </div>
  <div class="sheet">
    <ForecastSheet chosen={chosen} hours={@hours}/>
  </div>
  match @open {
    some(:details) => <LineForm key={chosen.id} existing={copy chosen} on.close={@open = none}/>
    some(:spread) => <SpreadForm chosen={chosen} on.close={@open = none}/>
    none => {}
  }
}

fn remove(chosen: Line) {
  if not plan.current.can_remove_line(chosen.id) {
    return toasts.show("{chosen.name} still has agents. Move or remove them first.", kind: :warning)
  }

  toasts.show("Removed {chosen.name}. Undo brings it back.")
  plan.change(it => it.remove_line(chosen.id))
}
