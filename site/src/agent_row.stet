// One agent's day on the board.
import icons { Icon }
import ./agent { Agent }
import ./clock { Span, length_label }
import ./plan
import ./timeline { During, KindIcon }

pub view AgentRow(agent: Agent, hours: Span) {
  live stretches = agent.shift.long_stretches(plan.desk.rules.longest_stretch)

  <div class="lane agent-row">
    <div class="lane-name">
      <span>{agent.name}</span>
      if @stretches.first() is some(stretch) {
        text =
          "{agent.name} works {length_label(stretch.length())} without a rest, {stretch.label()}"
        <span class="warning" role="img" aria-label={text} data-tip={text}>
          <Icon name={icons.hourglass}/>
        </span>
      }
    </div>
    <div class="track">
      <During hours={hours} span={agent.shift.hours} class="on-shift"/>
      for i, loan in agent.loans key i {
        text = "On {plan.desk.line_name(loan.line)}, {loan.span.label()}"
        <During
          hours={hours}
          span={loan.span}
          class="on-loan"
          role="img"
          aria-label={text}
          data-tip={text}
        >
          {plan.desk.line_name(loan.line)}
        </During>
      }
      for stretch in @stretches key stretch.from {
        <During hours={hours} span={stretch} class="too-long"/>
      }
      for i, item in agent.shift.breaks key i {
        span = item.span() else continue
        <During hours={hours} span={span} class="piece kind-{item.kind.name}">
          <KindIcon kind={item.kind}/>
        </During>
      }
    </div>
  </div>
}
