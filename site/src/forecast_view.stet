// One line's calls in each quarter hour, as a chart and as a sheet to edit.
import fields
import extra/data_table { column }
import extra/data_table/cells { Block, Cell }
import extra/data_table/grid
import ./calls_text { calls_label, calls_text, read_calls }
import ./clock { Span, slots_per_day, slots_per_hour, time_label }
import ./erlang { Calls }
import ./line { Line }
import ./outlook { Status, estimates }
import ./plan

type TypedCalls = Text where read_calls(it) is not none, "must be a number from 0 to 9999"

data ForecastRow {
  slot: Int,
  time: Text,
  calls: TypedCalls?,
  agents: Int,
  needed: Int,
  wait: Text,
  status: Status,
}

pub ForecastRow is fields.Fields

fn forecast_rows(id: Int, hours: Span) -> List<ForecastRow> {
  index = plan.current.lines.find_where(it => it.id == id) else return []
  slots = estimates(plan.current, index)
  List.filled_by(hours.length(), i => {
    slot = hours.from + i
    ForecastRow {
      slot,
      time: time_label(slot),
      calls: calls_text(slots[slot].demand.calls),
      agents: slots[slot].agents,
      needed: slots[slot].agents_needed(),
      wait: slots[slot].wait.label(),
      status: slots[slot].status(),
    }
  })
}

fn far_corner(block: Block, corner: Cell) -> Cell {
  Cell {
    line: block.top + block.bottom - corner.line,
    column: block.left + block.right - corner.column,
  }
}

pub view ForecastSheet(chosen: Line, hours: Span, shows_all_day: Bool) {
  // If a row left the sheet, its selection would slide to another time. So the sheet keeps every
  // hour that it has shown, even one whose last calls are cleared.
  var shown = hours
  var has_had_focus = false
  live desk_hours = plan.current.hours()

  // Nothing sorts, so that a pasted column always runs in order of time.
  live columns = [
    column("time", "From", sortable: false, width: 80),
    column("calls", "Calls", sortable: false, width: 90, numeric: true, cell_class: "editable"),
    column("agents", "On the phones", sortable: false, width: 130),
    column("needed", "Needed", sortable: false, width: 90),
    column("wait", "Average wait", sortable: false, width: 130, numeric: true),
  ]
  live rows = forecast_rows(chosen.id, @shown)
  live table = data_table.table(@rows, row => row.time, @columns, is_paged: false)
  live cursor = grid.cursor(@table, can_edit: (_, field) => field == "calls", on.edit: save(value))

  // Selecting a cell scrolls the page to it, so the tasks leave a sheet that nobody has been in.
  live selection = if @has_had_focus and @cursor.editing is none { @cursor.block } else { none }

  task add_desk_hours {
    restart on @desk_hours

    wider = @shown.joined(@desk_hours)
    rows_above = @shown.from - wider.from
    selected = (@selection, @cursor.cell)
    @shown = wider

    // The grid lets go of a block whose rows have moved down, so it's selected again.
    if rows_above > 0 and selected is (some(block), some(cell)) {
      await next_draw()
      anchor = far_corner(block, cell)
      @cursor.go_to(Cell { ..anchor, line: anchor.line + rows_above })
      @cursor.go_to(Cell { ..cell, line: cell.line + rows_above }, extend: true)
    }
  }

  // The grid goes down only to a row that's already there, so an edit of the last one adds an hour.
  task add_hour_below {
    run while @cursor.editing?.record.slot == @shown.to - 1

    @shown.to = min(@shown.to + slots_per_hour, slots_per_day)
  }

  // Only the switch takes hours away. A selection in them goes to a cell that can't be edited.
  task follow_switch {
    restart on shows_all_day

    is_lost = @selection is some(block)
      and not (hours.has(@shown.from + block.top) and hours.has(@shown.from + block.bottom))
    @shown = hours
    if is_lost { @cursor.go_to(Cell { line: 0, column: 0 }) }
  }

  // A cell that's cleared has no calls.
  fn save(edits: [grid.Edit<ForecastRow>]) {
    var changed = copy chosen
    for change in edits {
      changed.calls[change.after.slot] =
        read_calls(change.after.calls else "0") else panic("the grid refuses anything else")
    }

    plan.change(it => it.put_line(changed))
  }

  <grid.Grid
    table={@table}
    cursor={@cursor}
    label="Forecast"
    on.focusin={@has_had_focus = true}
    style.max-height="max(20rem, 100dvh - 15rem)"
  >
    view cell(row, field) {
      <span
        class.danger={field == "wait" and row.status == :overloaded}
        class.warning={field == "wait" and row.status == :late}
      >
        {@table.cell_text(row, field)}
      </span>
    }
  </grid.Grid>
}

pub view ForecastChart(chosen: Line, hours: Span) {
  live peak: Calls = chosen.calls.max() else 0

  <figure class="forecast">
    <div class="cells chart">
      for slot in hours.from..hours.to {
        <div class="column" data-tip="{time_label(slot)}: {calls_text(chosen.calls[slot])}">
          <div
            class="bar"
            style.height="{chosen.calls[slot].units * 100 / max(@peak.units, 1)}%"
          ></div>
        </div>
      }
    </div>
    <figcaption>
      <span>{time_label(hours.from)}</span>
      <span>"Up to {calls_label(@peak)} in a quarter hour"</span>
      <span>{time_label(hours.to)}</span>
    </figcaption>
  </figure>
}
