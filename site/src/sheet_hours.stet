// Which hours of a line's calls are shown, on its chart and on its sheet.
import ./clock { Span, slots_per_day, slots_per_hour }
import ./plan

pub helper shown_hours() {
  pub var is_all_day = false

  pub live on_chart = if @is_all_day {
    Span { from: 0, to: slots_per_day }
  } else {
    plan.current.hours()
  }

  // The sheet keeps every hour that it has shown, even one whose last calls are cleared, so that no
  // row goes from under someone who is working on it.
  pub var on_sheet = @on_chart

  task take_in_new_hours {
    restart on @on_chart

    @on_sheet = @on_sheet.joined(@on_chart)
  }

  pub fn add_hour_below() {
    @on_sheet.to = min(@on_sheet.to + slots_per_hour, slots_per_day)
  }

  // This is the switch, which is all that can take hours off the sheet.
  pub fn set_all_day(is_on: Bool) {
    @is_all_day = is_on
    @on_sheet = @on_chart
  }
}
