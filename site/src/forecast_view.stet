// One line's calls in each quarter hour, as a chart and as a sheet to edit.
import fields
import extra/data_table { column }
import extra/data_table/cells { Block, Cell }
import extra/data_table/grid
import ./calls_text { calls_label, calls_text, read_calls }
import ./clock { Span, time_label }
import ./erlang { Calls }
import ./line { Line }
import ./outlook { Status, estimates }
import ./plan
import ./sheet_hours { shown_hours }

type TypedCalls = Text where read_calls(it) is not none, "must be a number from 0 to 9999"

data ForecastRow {
  slot: Int,
  time: Text,
  calls: TypedCalls?,
  agents: Int,
  needed: Int,
  wait: Text,
  status: Status,
}

pub ForecastRow is fields.Fields

fn forecast_rows(id: Int, hours: Span) -> List<ForecastRow> {
  index = plan.current.lines.find_where(it => it.id == id) else return []
  slots = estimates(plan.current, index)
  List.filled_by(hours.length(), i => {
    slot = hours.from + i
    ForecastRow {
      slot,
      time: time_label(slot),
      calls: calls_text(slots[slot].demand.calls),
      agents: slots[slot].agents,
      needed: slots[slot].agents_needed(),
      wait: slots[slot].wait.label(),
      status: slots[slot].status(),
    }
  })
}

// A corner of the selection, by its slot of the day. That stays true when rows come and go.
data Corner { slot: Int, column: Size }

fn Corner.cell_in(self, hours: Span) -> Cell { Cell { line: @slot - hours.from, column: @column } }

// The block runs from `anchor` to the cell that the cursor is on.
data Selection { anchor: Corner, current: Corner }

fn Selection.new(block: Block, cell: Cell, hours: Span) -> Selection {
  Selection {
    anchor: Corner {
      slot: hours.from + block.top + block.bottom - cell.line,
      column: block.left + block.right - cell.column,
    },
    current: Corner { slot: hours.from + cell.line, column: cell.column },
  }
}

fn Selection.is_within(self, hours: Span) -> Bool {
  hours.has(@anchor.slot) and hours.has(@current.slot)
}

pub view ForecastSheet(chosen: Line, hours: shown_hours) {
  // The hours that the grid has rows for. Only `keep_selection_at_its_times` changes them.
  var drawn = hours.on_sheet
  var has_had_focus = false

  // Nothing sorts, so that a pasted column always runs in order of time.
  live columns = [
    column("time", "From", sortable: false, width: 80),
    column("calls", "Calls", sortable: false, width: 90, numeric: true, cell_class: "editable"),
    column("agents", "On the phones", sortable: false, width: 130),
    column("needed", "Needed", sortable: false, width: 90),
    column("wait", "Average wait", sortable: false, width: 130, numeric: true),
  ]
  live rows = forecast_rows(chosen.id, @drawn)
  live table = data_table.table(@rows, row => row.time, @columns, is_paged: false)
  live cursor = grid.cursor(@table, can_edit: (_, field) => field == "calls", on.edit: save(value))

  // Selecting a cell scrolls the page to it, so a sheet that nobody has been in has no selection to
  // keep. Nor has one whose cell is being edited.
  fn selection() -> Selection? {
    if not @has_had_focus or @cursor.editing is not none { return none }
    Selection(try @cursor.block, try @cursor.cell, @drawn)
  }

  // When rows move, the grid keeps just its current cell at its time, and when that row goes, it
  // slides to another. So the selection is read before the rows change, and mended afterwards.
  task keep_selection_at_its_times {
    restart on hours.on_sheet

    (selected, earlier) = (selection(), @drawn)
    @drawn = hours.on_sheet
    kept = selected else return
    if not kept.is_within(@drawn) {
      // This cell can't be edited, so nothing can land at a time that wasn't chosen.
      @cursor.go_to(Cell { line: 0, column: 0 })
    } else if @drawn.from < earlier.from and not hours.is_all_day {
      // A change to the plan has put hours above the block. The switch leaves just the current
      // cell.
      await next_draw()
      @cursor.go_to(kept.anchor.cell_in(@drawn))
      @cursor.go_to(kept.current.cell_in(@drawn), extend: true)
    }
  }

  // The grid goes down only to a row that's already there, so an edit of the last one adds an hour.
  task make_room_below {
    run while @cursor.editing?.record.slot == hours.on_sheet.to - 1

    hours.add_hour_below()
  }

  // A cell that's cleared has no calls.
  fn save(edits: [grid.Edit<ForecastRow>]) {
    var changed = copy chosen
    for change in edits {
      changed.calls[change.after.slot] =
        read_calls(change.after.calls else "0") else panic("the grid refuses anything else")
    }

    plan.change(it => it.put_line(changed))
  }

  <grid.Grid
    table={@table}
    cursor={@cursor}
    label="Forecast"
    on.focusin={@has_had_focus = true}
    style.max-height="max(20rem, 100dvh - 15rem)"
  >
    view cell(row, field) {
      <span
        class.danger={field == "wait" and row.status == :overloaded}
        class.warning={field == "wait" and row.status == :late}
      >
        {@table.cell_text(row, field)}
      </span>
    }
  </grid.Grid>
}

pub view ForecastChart(chosen: Line, hours: Span) {
  live peak: Calls = chosen.calls.max() else 0

  <figure class="forecast">
    <div class="cells chart">
      for slot in hours.from..hours.to {
        <div class="column" data-tip="{time_label(slot)}: {calls_text(chosen.calls[slot])}">
          <div
            class="bar"
            style.height="{chosen.calls[slot].units * 100 / max(@peak.units, 1)}%"
          ></div>
        </div>
      }
    </div>
    <figcaption>
      <span>{time_label(hours.from)}</span>
      <span>"Up to {calls_label(@peak)} in a quarter hour"</span>
      <span>{time_label(hours.to)}</span>
    </figcaption>
  </figure>
}
