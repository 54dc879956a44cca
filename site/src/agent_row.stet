// One agent's day on the board.
import icons { Icon }
import ./agent { Agent }
import ./alternatives { BreakRef }
import ./clock { Span, length_label }
import ./hand
import ./hand_view { ShadeStrip }
import ./piece { Piece }
import ./plan
import ./shift { Shift }
import ./timeline { During, percent_of }

pub view AgentRow(index: Size, agent: Agent, hours: Span, on.edit) {
  live stretches = agent.shift.long_stretches(plan.current.rules.longest_stretch)
  live is_held = hand.held?.agent == index
  live now = plan.current.time_now()

  <div class="lane agent-row" class.is-held={@is_held}>
    <div class="lane-name">
      <button class="plain" aria-haspopup="dialog" on.click={on.edit()}>
        <span>{agent.name}</span>
      </button>
      if @stretches.max_by(it => it.length()) is some(stretch) {
        text =
          "{agent.name} works {length_label(stretch.length())} without a rest, {stretch.label()}"
        <span class="warning" role="img" aria-label={text} data-tip={text}>
          <Icon name={icons.hourglass}/>
        </span>
      }
    </div>
    <div class="track">
      <During hours={hours} span={agent.shift.hours} class="on-shift"/>
      if Span.between(hours.from, min(@now, hours.to)) is some(past) {
        <During hours={hours} span={past} class="past"/>
      }
      <Loans agent={agent} hours={hours}/>
      for stretch in @stretches key stretch.from {
        <During hours={hours} span={stretch} class="too-long"/>
      }
      for i, item in agent.shift.breaks key i {
        start = item.start else continue
        <Piece
          target={BreakRef { agent: index, item: i }}
          owner={agent.name}
          item={item}
          has_begun={agent.shift.has_begun(item, @now)}
          is_excused={agent.shift.is_excused(item)}
          class="during"
          style.left="{percent_of(hours, start - hours.from)}%"
          style.width="{percent_of(hours, item.length)}%"
        />
      }
      <TimeOff shift={agent.shift} hours={hours}/>
    </div>
  </div>
  <Tray index={index}/>
  if hand.open_lanes.has(index) {
    <div class="lane shade-lane">
      if @is_held {
        <div class="lane-name">"Minutes added"</div>
        <ShadeStrip hours={hours}/>
      }
    </div>
  }
}

view Loans(agent: Agent, hours: Span) {
  for i, loan in agent.loans key i {
    name = plan.current.line_name(loan.line)
    <During
      hours={hours}
      span={loan.span}
      class="on-loan"
      data-tip="On {name}, {loan.span.label()}"
    >
      {name}
    </During>
  }
}

view TimeOff(shift: Shift, hours: Span) {
  off = shift.time_off else return

  // Excused breaks are drawn over the time off, so its word goes where none would hide it.
  slots = List.filled_by(off.length(), i => off.from + i)
  clear = slots.first_where(
    slot => not shift.breaks.any(item => shift.is_excused(item) and item.covers(slot))
  ) else off.from

  <During hours={hours} span={off} class="time-off" data-tip="Off, {off.label()}">
    <span style.margin-left="{percent_of(off, clear - off.from)}%">"Off"</span>
  </During>
}

// The tray follows the saved plan, so that a break keeps the focus while it's tried in the day.
view Tray(index: Size) {
  agent = plan.current.agents.get(index) else return

  if agent.shift.unplaced_count() == 0 { return }
  <div class="lane">
    <div class="lane-name quiet">"↳ still to place"</div>
    <div class="tray">
      for i, item in agent.shift.breaks key i {
        if item.start is none {
          <Piece target={BreakRef { agent: index, item: i }} owner={agent.name} item={item}/>
        }
      }
    </div>
  </div>
}
