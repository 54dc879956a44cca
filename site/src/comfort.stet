// Left to the queue alone, lunch would go at the quiet start of a shift. Awkwardness is the number
// of slots by which a day's rests miss the spacing that the desk asks for. Strain is what they
// still miss once the time either side of lunch has given way as far as it may.
import ./clock { Span, slots_per_hour }
import ./desk { Rules }
import ./shift { Kind, Shift }

pub const lunch_give = slots_per_hour

pub fn stretch_awkwardness(rules: Rules, worked: Int) -> Int {
  max(0, rules.shortest_stretch - worked)
}

pub fn timing_awkwardness(rules: Rules, hours: Span, kind: Kind, span: Span, give: Int = 0) -> Int {
  if kind != :lunch { return 0 }
  (before, after) = (span.from - hours.from, hours.to - span.to)
  margin = rules.lunch_margin - give
  max(0, margin - before) + max(0, margin - after)
}

pub fn awkwardness(rules: Rules, shift: Shift, give: Int = 0) -> Int {
  var total = 0, rests: List<Span> = if shift.time_off is some(off) { [off] } else { [] }
  for item in shift.breaks {
    span = item.span() else continue
    if not item.kind.is_rest or shift.is_excused(item) { continue }
    total += timing_awkwardness(rules, shift.hours, item.kind, span, give: give)
    rests.push(span)
  }

  // A break that was cut short runs into the time off, and the two are one rest.
  var rested_until: Int = shift.hours.from
  for rest in rests.sorted_by(it => it.from) {
    if rest.from >= rested_until {
      total += stretch_awkwardness(rules, rest.from - rested_until)
    }

    rested_until = max(rested_until, rest.to)
  }

  total + stretch_awkwardness(rules, shift.hours.to - rested_until)
}

pub fn strain(rules: Rules, shift: Shift) -> Int { awkwardness(rules, shift, give: lunch_give) }
