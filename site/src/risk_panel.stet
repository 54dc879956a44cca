// What still needs attention in the saved plan.
import icons { Icon }
import widgets/toasts
import ./borrowing { borrow_all }
import ./clicks { is_first_press }
import ./offer { Offer, find_offer }
import ./change_list
import ./hand
import ./now_view
import ./plan
import ./risks { Risk, find_risks }

pub view RiskPanel() {
  live found = find_risks(plan.current)
  live offers = @found.map(risk => find_offer(plan.current, risk))

  <aside class="attention" id="attention" tabindex="-1" aria-label="Needs attention">
    <h2>"Periods at risk{now_view.from_now}" <span class="badge">{@found.size}</span></h2>
    if @offers.any(offer => offer is not none) {
      <button on.click={if is_first_press(event) { take_offers() }}>
        <Icon name={icons.users}/>"Borrow all"
      </button>
    }
    if @found.is_empty() and plan.current.unplaced_count() == 0 {
      when = if plan.current.now is none { " all day" } else { now_view.from_now }
      <p class="hint"><Icon name={icons.circle_check}/>"Every line meets its target{when}."</p>
    }
    <ul>
      for i, risk in @found key "{risk.line}-{risk.span.label()}" {
        <RiskItem risk={risk} help={@offers[i]}/>
      }
    </ul>
    if @found.any(risk => risk.worst is :overloaded) {
      <small class="muted">
        "An overloaded line's queue keeps growing, so it has no average wait. "
        "That backlog also makes the waits just after it longer than they're shown."
      </small>
    }
    <UnfinishedDays/>
  </aside>
}

fn take_offers() {
  hand.let_go()
  done = borrow_all(plan.current)
  plan.set(done.desk)
  change_list.show(:loans(done.taken))
  toasts.show(
    "Made {Int(done.taken.size).with_noun("loan", "loans")}. Undo brings back your plan.",
    kind: :success,
  )

  if done.passed_over > 0 {
    toasts.show(
      "Passed over {done.passed_over.with_noun("offer", "offers")}, since an earlier loan took the agent, or all that their line could spare.",
      kind: :warning,
      duration: 15s,
    )
  }

  // The button may be gone, and the list may be far above it.
  Window.focus("loans-made")
}

view RiskItem(risk: Risk, help: Offer?) {
  <li class="risk" class.is-overloaded={risk.worst is :overloaded}>
    <button class="plain" on.click={Window.focus("wait-{risk.line}-{risk.span.from}")}>
      "{risk.span.label()} {plan.current.line_name(risk.line)}"
    </button>
    <p>
      if risk.worst is :overloaded {
        <strong class="danger">"Overloaded"</strong>
      } else {
        "{risk.worst.label()} wait"
      }
      " · {risk.agents_short.with_noun("agent", "agents")} short"
    </p>
    if help is some(offer) {
      <button
        class="link"
        on.click={if is_first_press(event) { plan.set(offer.applied_to(plan.current)) }}
      >
        "Borrow {offer.agent.name}"
        if offer.loan.span != risk.span { " for {offer.loan.span.label()}" }
      </button>
    }
  </li>
}

view UnfinishedDays() {
  live limit = plan.current.rules.longest_stretch
  live unfinished = plan.current.agents.filter(agent => not agent.shift.is_complete(@limit))

  if @unfinished.is_empty() { return }
  <h2>"Days to mend" <span class="badge">{@unfinished.size}</span></h2>
  <ul>
    for agent in @unfinished {
      unplaced: Int = agent.shift.unplaced_count()
      <li class="unfinished">
        <strong>{agent.name}</strong>
        if unplaced > 0 { <p>"{unplaced.with_noun("break", "breaks")} to place"</p> }
        for stretch in agent.shift.long_stretches(@limit) key stretch.from {
          <p>"No rest {stretch.label()}"</p>
        }
      </li>
    }
  </ul>
}
