// Desks for the tests, and ways to change them. `small_desk` is small enough for its waits to be
// worked out by hand.
//
// Calls last five minutes, and come from 09:00 to 12:00. Mail gets three in each quarter hour, and
// Maps gets one. The average waits, in seconds, are:
//
//   agents   0           1           2      3
//   Mail     overloaded  overloaded  100    13.636
//   Maps     overloaded  150         8.571
import json
import random
import ./agent { Agent, Loan }
import ./clock { Span, Time, at }
import ./desk { Desk, Rules }
import ./erlang { CallCount, Calls }
import ./line { Line }
import ./shift { Break, Kind, Shift }

pub const morning = Span { from: at(9), to: at(12) }

// For drawn tests. An offset is a slot of the morning, counted from its start.
pub type Offset = Int where 0 <= it <= 11
pub type Small = Int where 1 <= it <= 3

// The ids differ from the positions, so that a test notices if one is taken for the other.
pub const mail = 7
pub const maps = 3

pub fn morning_shift(breaks: [Break]) -> Shift {
  Shift.of(morning, breaks) else panic("the test's breaks fit")
}

fn steady_line(id: Int, name: Str, each_slot: Calls, target_seconds: Int) -> Line {
  calls: List<Calls> = List.filled_by(96, slot => if morning.has(slot) { each_slot } else { 0 })
  Line { id, name, call_seconds: 300, target_seconds, calls }
}

// Ann's lunch and Bob's break meet at 10:15, which overloads Mail. Cy's training isn't placed.
pub fn small_desk() -> Desk {
  var desk = Desk()
  desk.rules = Rules { longest_stretch: 12, shortest_stretch: 2, lunch_margin: 2 }
  desk.put_line(steady_line(mail, "Mail", 3, 60))
  desk.put_line(steady_line(maps, "Maps", 1, 180))

  lunch = morning_shift([Break { kind: :lunch, length: 2, start: at(10) }])
  coffee = morning_shift([Break { kind: :coffee, length: 1, start: at(10, minute: 15) }])
  training = morning_shift([Break { kind: :training, length: 2 }])
  desk.put_agent(Agent { id: 11, name: "Ann", home: mail, shift: lunch })
  desk.put_agent(Agent { id: 12, name: "Bob", home: mail, shift: coffee })
  desk.put_agent(Agent { id: 13, name: "Cy", home: mail, shift: training })
  desk.put_agent(Agent {
    id: 14,
    name: "Di",
    home: maps,
    shift: morning_shift([]),
    also_knows: [mail],
  })

  desk.put_agent(Agent { id: 15, name: "Ed", home: maps, shift: morning_shift([]) })
  desk
}

pub fn set_calls(edit desk: Desk, line: Int, slot: Int, calls: Calls) {
  var changed = copy desk.lines[desk.line_index(line)]
  changed.calls[slot] = calls
  desk.put_line(changed)
}

pub fn multiply_calls(edit desk: Desk, times: Int) {
  for line in copy desk.lines {
    desk.put_line(Line { ..line, calls: line.calls.map(count => count * times) })
  }
}

pub fn give_time_off(edit desk: Desk, agent: Size, from: Time, to: Time) {
  desk.set_shift(agent, desk.agents[agent].shift.with_time_off(Span { from, to }, desk.time_now()))
}

// Each agent has two breaks. Some aren't placed, some are pinned, and Di is lent for an hour.
pub fn drawn_desk(seed: u32, has_fractions: Bool = false) -> Desk {
  var dice = random.new(seed), desk = small_desk()
  desk.rules = Rules {
    longest_stretch: 4 + dice.below(9),
    shortest_stretch: 1 + dice.below(4),
    lunch_margin: 1 + dice.below(10),
  }

  loan = Loan { line: mail, span: Span { from: 40, to: 44 } }
  desk.put_agent(Agent { ..desk.agents[3], loans: [loan] })
  for line in [mail, maps] {
    busiest = 1 + dice.below(6)
    for slot in morning.from..morning.to {
      calls = if has_fractions {
        CallCount.units(dice.below(busiest * 100 + 1))
      } else {
        CallCount(dice.below(busiest + 1))
      }

      set_calls(edit desk, line, slot, calls)
    }
  }

  for index in 0..desk.agents.size {
    var breaks = List<Break>()
    for _ in 0..2 {
      start: Time? = if dice.below(8) == 0 { none } else { morning.from + dice.below(12) }
      kind = Kind.all[dice.below(3)]
      breaks.push(Break { kind, length: 1 + dice.below(2), start, is_pinned: dice.below(8) == 0 })
    }

    desk.set_shift(index, Shift.keeping_what_fits(morning, breaks))
  }

  desk
}

// A drawn desk on which about half the agents have time off. Its day has usually started.
pub fn replanned_desk(seed: u32) -> Desk {
  var dice = random.new(seed +% 1), desk = drawn_desk(seed, has_fractions: true)
  if dice.below(5) > 0 { desk.set_now(morning.from + dice.below(9)) }
  for index in 0..desk.agents.size {
    from = morning.from + max(0, dice.below(14) - 2)
    length = if dice.below(4) == 0 { 12 } else { 1 + dice.below(4) }
    if dice.below(2) == 0 {
      give_time_off(edit desk, index, from, min(morning.to, from + length))
    }
  }

  desk
}

pub const office_hours = Span { from: at(9), to: at(17) }

// One line with a target of a minute, and an agent from 09:00 to 17:00 for each list of breaks.
pub fn office_desk(days: [List<Break>], calls_in: fn(Int) -> Calls) -> Desk {
  var desk = Desk()
  calls: List<Calls> =
    List.filled_by(96, slot => if office_hours.has(slot) { calls_in(slot) } else { 0 })
  desk.put_line(Line { id: mail, name: "Mail", call_seconds: 300, target_seconds: 60, calls })
  names = ["Ann", "Bob", "Cy", "Di", "Ed", "Flo", "Gus", "Hal"]
  for i, breaks in days {
    shift = Shift.of(office_hours, breaks) else panic("the test's breaks fit")
    desk.put_agent(Agent { id: 11 + i, name: names[i], home: mail, shift })
  }

  desk
}

// Two breaks of 15 minutes and an hour's lunch, none of them placed.
pub const breaks_due: List<Break> = [
  Break { kind: :coffee, length: 1 },
  Break { kind: :lunch, length: 4 },
  Break { kind: :coffee, length: 1 },
]

// Eight agents who lunch in pairs from 11:00 to 15:00, with a break before and after.
pub fn paired_desk(each_slot: Calls, is_placed: Bool = true) -> Desk {
  days = List.filled_by(8, i => {
    pair = i / 2
    breaks = [
      Break { kind: :coffee, length: 1, start: at(10) + pair },
      Break { kind: :lunch, length: 4, start: at(11 + pair) },
      Break { kind: :coffee, length: 1, start: at(15) + pair },
    ]
    breaks.map(item => Break { ..item, start: if is_placed { item.start } else { none } })
  })

  office_desk(days, _ => each_slot)
}

// Everyone is due two breaks and 45 minutes' lunch. If they're placed, it's at the same times for
// all.
pub fn swamped_desk(agents: Size, each_slot: Calls, is_placed: Bool = false) -> Desk {
  breaks = [
    Break { kind: :coffee, length: 1, start: at(14, minute: 30) },
    Break { kind: :lunch, length: 3, start: at(12) },
    Break { kind: :coffee, length: 1, start: at(15, minute: 45) },
  ]
  day = breaks.map(item => Break { ..item, start: if is_placed { item.start } else { none } })
  office_desk(List.filled(agents, day), _ => each_slot)
}

// Ann and Bob lunch at 12:00, and Cy and Di at 13:00. Di's lunch is pinned.
pub fn the_four() -> Desk {
  days: List<List<Break>> = List.filled_by(4, i => {
    [Break { kind: :lunch, length: 4, start: at(12 + i / 2), is_pinned: i == 3 }]
  })

  var desk = office_desk(days, _ => 1)
  desk.rules.longest_stretch = 20
  desk
}

// Ann's break isn't placed, and she has to have it by 12:00. It's quietest at 11:45.
pub fn late_break_desk(now: Time) -> Desk {
  var desk = office_desk(
    [],
    slot => CallCount(if slot == 47 { 1 } else if 46 <= slot <= 48 { 2 } else { 0 }),
  )
  for (id, name, from, breaks) in [
    (1, "Ann", at(9), breaks_due[..1]),
    (2, "Bob", at(11), breaks_due[..0]),
  ] {
    shift = Shift.keeping_what_fits(Span { from, to: at(14) }, breaks)
    desk.put_agent(Agent { id, name, home: mail, shift })
  }

  desk.set_now(now)
  desk
}

pub const short_rush = Span { from: at(12), to: at(14) }
pub const long_rush = Span { from: at(11), to: at(15) }

// Ann has only a lunch, and Bob has no breaks. Alone, he's overloaded just during the rush.
pub fn rush_desk(rush: Span, lunch: Time?, is_pinned: Bool = false) -> Desk {
  anns: List<Break> = [Break { kind: :lunch, length: 4, start: lunch, is_pinned }]
  var desk = office_desk([anns, []], slot => if rush.has(slot) { 3 } else { 1 })
  desk.rules.longest_stretch = 32
  desk
}

// The small desk as it's saved, with Di's loans written in by hand.
pub fn saved_with_loans(loans: [(Int, Time, Time)]) -> Text {
  written =
    loans.map(((line, from, to)) => "\{\"line\":{line},\"span\":\{\"from\":{from},\"to\":{to}}}")
  field = "\"also_knows\":[{mail}],\"loans\":"
  json.encode(small_desk()).replace("{field}[]", "{field}[{written.join(",")}]")
}

// A saved plan as it would have been before lines and agents had a version, when calls were whole.
pub fn as_version_1(saved: Str) -> Text {
  saved.replace(`"stet_version":2,`, "").replace(".00", "")
}
