// The periods from Now onward in which a line is overloaded or misses its target.
import ./clock { Span, Time, slots_per_day }
import ./desk { Desk }
import ./erlang { Wait }
import ./line { Line }
import ./outlook { Estimate, Status, estimates, has_no_risk, status_of, wait_of, worst_wait }

// `agents_short` is how many more agents the period's worst slot needs to meet the target.
pub data Risk { line: Int, span: Span, worst: Wait, agents_short: Int }

// The runs of slots that are in trouble. An overload is never merged with a mere long wait.
fn troubled_spans(slots: [Estimate], now: Time) -> List<Span> {
  require slots.size == slots_per_day
  claim every slot in now..slots_per_day {
    slots[slot].status() == :fine or result.any(span => span.has(slot))
  }

  claim every span in result { is_run(span, slots, now, slots_per_day) }
  claim every i in 0..result.size {
    every j in 0..i { result[j].to <= result[i].from }
  }

  var spans = List<Span>()
  for slot in now..slots_per_day {
    invariant every span in spans { span.to <= slot and is_run(span, slots, now, slot) }
    invariant every i in 0..spans.size {
      every j in 0..i { spans[j].to <= spans[i].from }
    }

    invariant if slot > now and slots[slot - 1].status() != :fine { spans.last()?.to == slot }

    estimate = slots[slot]
    if estimate.status() == :fine { continue }
    if spans.last() is some(last)
        and last.to == slot
        and slots[slot - 1].status() == estimate.status() {
      spans[spans.size - 1].to = slot + 1
    } else {
      spans.push(Span { from: slot, to: slot + 1 })
    }
  }

  spans
}

// The span's slots are all in the same trouble, and the ones either side aren't, from `now` to
// `until`.
spec fn is_run(span: Span, slots: [Estimate], now: Time, until: Int) -> Bool {
  require slots.size == slots_per_day and until <= slots_per_day

  status = slots[span.from].status()
  status != :fine
    and span.from >= now
    and (span.from == now or slots[span.from - 1].status() != status)
    and (span.to >= until or slots[span.to].status() != status)
    and every slot in span.from..span.to { slots[slot].status() == status }
}

// The board shows the line in the same trouble for just this period, with this worst wait. One that
// was under way starts at Now.
spec fn Risk.matches(self, desk: Desk, line: Line) -> Bool {
  status = if @worst is :overloaded { Status.overloaded } else { Status.late }
  @line == line.id
    and @span.from >= desk.time_now()
    and (@span.from == desk.time_now() or status_of(desk, line, @span.from - 1) != status)
    and status_of(desk, line, @span.to) != status
    and (any slot in @span.from..@span.to { wait_of(desk, line, slot) == @worst })
    and every slot in @span.from..@span.to {
      status_of(desk, line, slot) == status
        and wait_of(desk, line, slot) is some(wait)
        and wait.is_at_most(@worst)
    }
}

spec fn lists_all_trouble(risks: [Risk], desk: Desk, line: Line) -> Bool {
  every slot in desk.time_now()..slots_per_day {
    status_of(desk, line, slot) == :fine
      or any risk in risks { risk.line == line.id and risk.span.has(slot) }
  }
}

spec fn lists_nothing_twice(risks: [Risk]) -> Bool {
  every i in 0..risks.size {
    every j in 0..i {
      risks[i].line != risks[j].line or not risks[i].span.overlaps(risks[j].span)
    }
  }
}

fn line_risks(desk: Desk, index: Size) -> List<Risk> {
  require index < desk.lines.size
  claim lists_all_trouble(result, desk, desk.lines[index])
  claim every risk in result { risk.matches(desk, desk.lines[index]) }
  claim lists_nothing_twice(result)

  slots = estimates(desk, index)
  troubled_spans(slots, desk.time_now()).map(span => {
    period = slots[span.from..span.to]
    agents_short = period.map(slot => slot.agents_needed() - slot.agents).max() else 0
    Risk { line: desk.lines[index].id, span, worst: worst_wait(period), agents_short }
  })
}

// Overloads come first, and otherwise the periods are in order of time.
pub fn find_risks(desk: Desk) -> List<Risk> {
  claim every line in desk.lines { lists_all_trouble(result, desk, line) }
  claim every risk in result {
    any line in desk.lines { risk.matches(desk, line) }
  }

  claim lists_nothing_twice(result)
  claim every i in 1..result.size { result[i - 1].may_come_before(result[i]) }

  // The page says that every line meets its target only if that's so.
  claim result.is_empty() == has_no_risk(desk)

  var found = List<Risk>()
  for index in 0..desk.lines.size { found.append(line_risks(desk, index)) }
  found.sorted_by(risk => (risk.worst is not :overloaded, risk.span.from))
}

spec fn Risk.may_come_before(self, next: Risk) -> Bool {
  if (@worst is :overloaded) == (next.worst is :overloaded) {
    @span.from <= next.span.from
  } else {
    @worst is :overloaded
  }
}

// The lines that were overloaded just before Now. No figure counts the queue that they were left
// with.
pub fn still_queuing(desk: Desk) -> List<Line> {
  claim result
    == desk.lines.filter(line => status_of(desk, line, desk.time_now() - 1) == :overloaded)

  var found = List<Line>()
  if desk.time_now() == 0 { return found }
  for index, line in desk.lines {
    if estimates(desk, index)[desk.time_now() - 1].wait is :overloaded { found.push(line) }
  }

  found
}

// From the lead's side: each overload still to come is in the list, and reads as one there.
pub proof fn every_overload_is_listed(desk: Desk, line: Line, slot: Int) {
  require desk.lines.has(line) and status_of(desk, line, slot) == :overloaded
  require slot >= desk.time_now()
  claim if find_risks(desk) returns risks {
    any risk in risks {
      risk.line == line.id and risk.span.has(slot) and risk.worst.label() == "Overloaded"
    }
  }
}

// From the callers' side: however few they are, the lead is told if nobody is there to answer.
pub proof fn unanswered_calls_are_at_risk(desk: Desk, line: Line, slot: Size) {
  require desk.lines.has(line) and desk.time_now() <= slot < slots_per_day
  require line.calls[slot] > 0 and desk.answering(line.id, slot) == 0
  claim if find_risks(desk) returns risks {
    any risk in risks {
      risk.line == line.id and risk.span.has(slot) and risk.worst is :overloaded
    }
  }
}
