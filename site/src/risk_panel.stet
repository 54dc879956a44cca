// What still needs attention in the saved plan.
import icons { Icon }
import ./cover { find_cover }
import ./now_view
import ./plan
import ./risks { Risk, find_risks }

pub view RiskPanel() {
  live found = find_risks(plan.current)

  <aside class="attention" id="attention" tabindex="-1" aria-label="Needs attention">
    <h2>"Periods at risk{now_view.from_now}" <span class="badge">{@found.size}</span></h2>
    if @found.is_empty() and plan.current.unplaced_count() == 0 {
      when = if plan.current.now is none { " all day" } else { now_view.from_now }
      <p class="hint"><Icon name={icons.circle_check}/>"Every line meets its target{when}."</p>
    }
    <ul>
      for risk in @found key "{risk.line}-{risk.span.label()}" { <RiskItem risk={risk}/> }
    </ul>
    if @found.any(risk => risk.worst is :overloaded) {
      <small class="muted">
        "An overloaded line's queue keeps growing, so it has no average wait. "
        "That backlog also makes the waits just after it longer than they're shown."
      </small>
    }
    <UnfinishedDays/>
  </aside>
}

view RiskItem(risk: Risk) {
  live offer = find_cover(plan.current, risk)

  <li class="risk" class.is-overloaded={risk.worst is :overloaded}>
    <button class="plain" on.click={Window.focus("wait-{risk.line}-{risk.span.from}")}>
      "{risk.span.label()} {plan.current.line_name(risk.line)}"
    </button>
    <p>
      if risk.worst is :overloaded {
        <strong class="danger">"Overloaded"</strong>
      } else {
        "{risk.worst.label()} wait"
      }
      " · {risk.agents_short.with_noun("agent", "agents")} short"
    </p>
    if @offer is some(help) {
      // Another offer can take this one's place, and a double click mustn't accept both.
      <button
        class="link"
        on.click={if event.click_count < 2 { plan.set(help.applied_to(plan.current)) }}
      >
        "Borrow {help.agent.name}"
        if help.loan.span != risk.span { " for {help.loan.span.label()}" }
      </button>
    }
  </li>
}

view UnfinishedDays() {
  live limit = plan.current.rules.longest_stretch
  live unfinished = plan.current.agents.filter(agent => not agent.shift.is_complete(@limit))

  if @unfinished.is_empty() { return }
  <h2>"Days to mend" <span class="badge">{@unfinished.size}</span></h2>
  <ul>
    for agent in @unfinished {
      unplaced: Int = agent.shift.unplaced_count()
      <li class="unfinished">
        <strong>{agent.name}</strong>
        if unplaced > 0 { <p>"{unplaced.with_noun("break", "breaks")} to place"</p> }
        for stretch in agent.shift.long_stretches(@limit) key stretch.from {
          <p>"No rest {stretch.label()}"</p>
        }
      </li>
    }
  </ul>
}
