// The periods in which a line is overloaded or misses its target.
import ./clock { Span, slots_per_day }
import ./desk { Desk }
import ./erlang { Wait }
import ./outlook { Estimate, estimates, worst_wait }

// `agents_short` is how many more agents the period's worst slot needs to meet the target.
pub data Risk { line: Int, span: Span, worst: Wait, agents_short: Int }

// The runs of slots that are in trouble. An overload is never merged with a mere long wait.
fn troubled_spans(slots: [Estimate]) -> List<Span> {
  require slots.size == slots_per_day
  claim every slot in 0..slots_per_day {
    slots[slot].status() == :fine or result.any(span => span.has(slot))
  }

  var spans = List<Span>()
  for slot, estimate in slots {
    if estimate.status() == :fine { continue }
    if spans.last() is some(last)
        and last.to == slot
        and slots[slot - 1].status() == estimate.status() {
      spans[spans.size - 1].to = slot + 1
    } else {
      spans.push(Span { from: slot, to: slot + 1 })
    }
  }

  spans
}

// Overloads come first, and otherwise the periods are in order of time.
pub fn find_risks(desk: Desk) -> List<Risk> {
  var found = List<Risk>()
  for index, line in desk.lines {
    slots = estimates(desk, index)
    for span in troubled_spans(slots) {
      period = slots[span.from..span.to]
      agents_short = period.map(slot => slot.agents_needed() - slot.agents).max() else 0
      found.push(Risk { line: line.id, span, worst: worst_wait(period), agents_short })
    }
  }

  found.sorted_by(risk => (risk.worst is not :overloaded, risk.span.from))
}
