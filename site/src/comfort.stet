// Left to the queue alone, lunch would go at the quiet start of a shift. Awkwardness is the number
// of slots by which a day's rests miss the spacing that the desk asks for.
import ./clock { Span }
import ./desk { Rules }
import ./shift { Kind, Shift }

pub fn stretch_awkwardness(rules: Rules, worked: Int) -> Int {
  max(0, rules.shortest_stretch - worked)
}

pub fn timing_awkwardness(rules: Rules, hours: Span, kind: Kind, span: Span) -> Int {
  if kind != :lunch { return 0 }
  (before, after) = (span.from - hours.from, hours.to - span.to)
  max(0, rules.lunch_margin - before) + max(0, rules.lunch_margin - after)
}

pub fn awkwardness(rules: Rules, shift: Shift) -> Int {
  var total = 0, rested_until: Int = shift.hours.from
  for item in shift.breaks.sorted_by(it => it.start else 0) {
    span = item.span() else continue
    if not item.kind.is_rest { continue }
    total += stretch_awkwardness(rules, span.from - rested_until)
    total += timing_awkwardness(rules, shift.hours, item.kind, span)
    rested_until = span.to
  }

  total + stretch_awkwardness(rules, shift.hours.to - rested_until)
}
