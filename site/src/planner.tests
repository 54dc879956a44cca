import ./erlang { CallCount }
import ./fixtures { Offset, Small, mail, morning, set_calls, small_desk }
import ./model { Merit, breaks_moved, merit, shortfall }
import ./shift { Break, Kind }

type Margin = Int where 1 <= it <= 10
data Wish { kind: Kind, length: Small, offset: Offset?, is_pinned: Bool }

fn Wish.as_break(self) -> Break {
  start: Time? = @offset.map(offset => morning.from + offset)
  Break { kind: @kind, length: @length, start, is_pinned: @is_pinned and start is not none }
}

fn best_starts(desk: Desk, agent: Size) -> List<Time>? {
  Planner(desk, agent, desk.agents[agent].shift).best_starts()
}

// The score of a whole day, worked out plainly. It's none if the day isn't allowed.
fn judge(desk: Desk, starts: [Time]) -> (Int, Merit, Int)? {
  wanted = desk.agents[2].shift.breaks
  var breaks = List<Break>()
  for i, item in wanted {
    if item.is_pinned and item.start != starts[i] { return none }
    breaks.push(Break { ..item, start: starts[i] })
  }

  shift = try Shift.of(morning, breaks)
  if not shift.long_stretches(desk.rules.longest_stretch).is_empty() { return none }
  (
    shortfall(desk.rules, shift, 4),
    merit(desk, 2, shift),
    breaks_moved(desk.agents[2].shift, shift),
  )
}

test "the planner does as well as trying every arrangement" (
  wishes: [Wish; 3],
  calls: [Small; 12],
  limit: Offset,
  spacing: Small,
  margin: Margin,
) {
  var desk = small_desk()
  for i, count in calls {
    set_calls(edit desk, mail, morning.from + i, CallCount(count))
  }

  desk.rules = Rules {
    longest_stretch: 12 - limit,
    shortest_stretch: spacing,
    lunch_margin: margin,
  }

  desk.set_shift(2, Shift.keeping_what_fits(morning, wishes.map(wish => wish.as_break())))

  var scores = List<(Int, Merit, Int)>()
  for n in 0..12 * 12 * 12 {
    starts: List<Time> = [36 + n % 12, 36 + n / 12 % 12, 36 + n / 144]
    if judge(desk, starts) is some(score) { scores.push(score) }
  }

  match best_starts(desk, 2) {
    some(starts) => expect not scores.is_empty() and judge(desk, starts) == scores.min()
    none => expect scores.is_empty()
  }
}

test "a break stays where it is if nowhere is better" {
  var desk = small_desk()
  desk.set_shift(1, desk.agents[1].shift.with_start(0, 44) else panic("11:00 is free"))
  expect best_starts(desk, 1) == some([44])
}

test "eight breaks are fitted into a whole day with no time to spare" {
  var desk = small_desk()
  breaks = List.filled(8, Break { kind: :coffee, length: 3 })
  desk.set_shift(2, Shift.keeping_what_fits(Span { from: 0, to: 96 }, breaks))
  desk.rules.longest_stretch = 8
  expect best_starts(desk, 2) == some([8, 19, 30, 41, 52, 63, 74, 85])
}
