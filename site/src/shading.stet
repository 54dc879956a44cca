// How an alternative is shaded and described.
import ./alternatives { Alternative, BreakRef, for_break }
import ./clock { Length, length_label }
import ./desk { Desk }
import ./outlook { status_of }

const darkest_shade = 4

// 0 is for the least waiting among `options`. Queues grow steeply, so the scale is logarithmic, and
// it never spans less than a factor of five, so that a small difference doesn't look like a big
// one.
pub fn shade(option: Alternative, options: [Alternative]) -> Int? {
  claim if options.has(option) { (result is none) == (option.worst is :overloaded) }

  known = options.filter_map(it => it.added_tenths())
  (least, most) = (scaled(try known.min()), scaled(try known.max()))
  fraction = (scaled(try option.added_tenths()) - least) / max(most - least, F64(5).ln())
  (fraction * F64(darkest_shade)).round().to_int_clamped(0, darkest_shade)
}

fn scaled(tenths: Int) -> F64 { F64(tenths + 1).ln() }

// The minutes of waiting that an alternative adds, short enough to fit in one slot.
pub fn cell_label(option: Alternative) -> Text {
  claim (result == "!") == (option.worst is :overloaded)

  tenths = option.added_tenths() else return "!"
  if tenths < 100 { return "{tenths / 10}.{tenths % 10}" }
  if tenths <= 9990 { "{tenths.ceil_div(10)}" } else { "{tenths.ceil_div(10_000)}k" }
}

// From the lead's side: a start is marked just when the agent's line would be overloaded at some
// time during the break, once it's put there.
pub proof fn marked_just_when_overloaded(desk: Desk, held: BreakRef) {
  require held.agent < desk.agents.size and held.item < desk.agents[held.agent].shift.breaks.size
  claim if for_break(desk, held) returns options {
    every option in options {
      (cell_label(option) == "!") == any slot in option.span.from..option.span.to {
        any line in desk.lines {
          line.id == desk.agents[held.agent].post_at(slot)
            and status_of(desk.with_shift(held.agent, option.shift), line, slot) == :overloaded
        }
      }
    }
  }
}

pub fn effect_on_callers(option: Alternative) -> Text {
  claim (result == "The line would be overloaded.") == (option.worst is :overloaded)

  match option.worst {
    :overloaded => "The line would be overloaded."
    :no_calls => "No calls are expected."
    :average(_) => "Adds {cell_label(option)} min of waiting in all. The average wait peaks at {option.worst.label()}."
  }
}

pub fn effect_on_agent(
  option: Alternative,
  options: [Alternative],
  longest_stretch: Length,
) -> Text? {
  if option.shift.long_stretches(longest_stretch).max_by(it => it.length()) is some(stretch) {
    return "Leaves {length_label(stretch.length())} of work without a rest."
  }

  if option.is_badly_spaced(options) {
    "Leaves a rest close to another, or to an end of the shift."
  } else {
    none
  }
}
