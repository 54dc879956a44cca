// One line's calls in each quarter hour, as a chart and as a sheet to edit.
import fields
import extra/data_table { column }
import extra/data_table/grid
import ./calls_text { calls_label, calls_text, read_calls }
import ./clock { Span, time_label }
import ./erlang { Calls }
import ./line { Line }
import ./outlook { Status, estimates }
import ./plan

type TypedCalls = Text where read_calls(it) is not none, "must be a number from 0 to 9999"

data ForecastRow {
  slot: Int,
  time: Text,
  calls: TypedCalls?,
  agents: Int,
  needed: Int,
  wait: Text,
  status: Status,
}

pub ForecastRow is fields.Fields

fn forecast_rows(id: Int, hours: Span) -> List<ForecastRow> {
  index = plan.current.lines.find_where(it => it.id == id) else return []
  slots = estimates(plan.current, index)
  List.filled_by(hours.length(), i => {
    slot = hours.from + i
    ForecastRow {
      slot,
      time: time_label(slot),
      calls: calls_text(slots[slot].demand.calls),
      agents: slots[slot].agents,
      needed: slots[slot].agents_needed(),
      wait: slots[slot].wait.label(),
      status: slots[slot].status(),
    }
  })
}

pub view ForecastSheet(chosen: Line, hours: Span) {
  // Nothing sorts, so that a pasted column always runs in order of time.
  live columns = [
    column("time", "From", sortable: false, width: 80),
    column("calls", "Calls", sortable: false, width: 90, numeric: true, cell_class: "editable"),
    column("agents", "On the phones", sortable: false, width: 130),
    column("needed", "Needed", sortable: false, width: 90),
    column("wait", "Average wait", sortable: false, width: 130, numeric: true),
  ]
  live rows = forecast_rows(chosen.id, hours)
  live table = data_table.table(@rows, row => row.time, @columns, is_paged: false)
  live cursor = grid.cursor(@table, can_edit: (_, field) => field == "calls", on.edit: save(value))

  // A cell that's cleared has no calls.
  fn save(edits: [grid.Edit<ForecastRow>]) {
    var changed = copy chosen
    for change in edits {
      changed.calls[change.after.slot] =
        read_calls(change.after.calls else "0") else panic("the grid refuses anything else")
    }

    plan.change(it => it.put_line(changed))
  }

  <grid.Grid
    table={@table}
    cursor={@cursor}
    label="Forecast"
    style.max-height="max(20rem, 100dvh - 15rem)"
  >
    view cell(row, field) {
      <span
        class.danger={field == "wait" and row.status == :overloaded}
        class.warning={field == "wait" and row.status == :late}
      >
        {@table.cell_text(row, field)}
      </span>
    }
  </grid.Grid>
}

pub view ForecastChart(chosen: Line, hours: Span) {
  live peak: Calls = chosen.calls.max() else 0

  <figure class="forecast">
    <div class="cells chart">
      for slot in hours.from..hours.to {
        <div class="column" data-tip="{time_label(slot)}: {calls_text(chosen.calls[slot])}">
          <div
            class="bar"
            style.height="{chosen.calls[slot].units * 100 / max(@peak.units, 1)}%"
          ></div>
        </div>
      }
    </div>
    <figcaption>
      <span>{time_label(hours.from)}</span>
      <span>"Up to {calls_label(@peak)} in a quarter hour"</span>
      <span>{time_label(hours.to)}</span>
    </figcaption>
  </figure>
}
