// The pieces that lay a day out from left to right.
import icons { Icon }
import ./clock { Span, slots_per_hour, time_label }
import ./shift { Kind }

// How much of the width of `hours` a number of slots takes.
pub fn percent_of(hours: Span, slots: Int) -> F64 { 100.0 * F64(slots) / F64(hours.length()) }

// A box that covers `span`, in a track that shows `hours`.
pub view During(hours: Span, span: Span, children: view(), ...div) {
  <div
    class="during"
    style.left="{percent_of(hours, span.from - hours.from)}%"
    style.width="{percent_of(hours, span.length())}%"
    ...
  >
    children()
  </div>
}

pub view HourMarks(hours: Span) {
  <div class="cells hour-marks" aria-hidden="true">
    for slot in hours.from..hours.to by slots_per_hour { <span>{time_label(slot)}</span> }
  </div>
}

pub view KindIcon(kind: Kind) {
  match kind {
    :coffee => <Icon name={icons.coffee}/>
    :lunch => <Icon name={icons.utensils}/>
    :training => <Icon name={icons.graduation_cap}/>
  }
}
