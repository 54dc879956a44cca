// A card for each agent, to print or to send.
import avatar { Avatar }
import icons { Icon }
import text_search
import widgets/toasts
import ./agent { Agent }
import ./day_card { Duty, as_message, cautions, entries, is_changed, mark_handed_out }
import ./plan
import ./timeline { KindIcon }

pub view CardsScreen() {
  var search = ""
  var is_only_changed = false
  live named = plan.current.agents.filter(it => text_search.contains(it.name, @search.trim()))
  live shown = @named.filter(it => not @is_only_changed or is_changed(plan.current, it))

  <div class="toolbar">
    <hgroup><h2>"Day cards"</h2><p>"Print them, or copy one into a message."</p></hgroup>
    <div class="row">
      <input
        type="search"
        aria-label="Find an agent"
        placeholder="Find an agent"
        value={edit @search}
      />
      <label><input type="checkbox" checked={edit @is_only_changed}/>"Only changed"</label>
      <button disabled={plan.current.agents.is_empty()} on.click={hand_out()}>
        <Icon name={icons.check_check}/>"Mark as handed out"
      </button>
      <button class="primary" disabled={@shown.is_empty()} on.click={Window.print()}>
        <Icon name={icons.printer}/>"Print {Int(@shown.size).with_noun("card", "cards")}"
      </button>
    </div>
  </div>
  if plan.current.agents.is_empty() {
    <p class="empty">"Each agent that you add under Team gets a card here."</p>
  } else if @named.is_empty() {
    <p class="empty">"Nobody has that name."</p>
  } else if @shown.is_empty() and plan.current.handed_out is none {
    <p class="empty">"No card counts as changed until you've marked them as handed out."</p>
  } else if @shown.is_empty() {
    <p class="empty">"None of these cards has changed since it was handed out."</p>
  }
  <div class="day-cards">
    for agent in @shown { <DayCard agent={agent}/> }
  </div>
}

fn hand_out() {
  plan.change(it => mark_handed_out(edit it))
  toasts.show("Marked everyone's card as handed out.")
}

action copy_card(agent: Agent) {
  queue if running

  if await Clipboard.write(as_message(plan.current, agent)) {
    toasts.show("Copied {agent.name}'s card.")
  } else {
    toasts.show("This browser wouldn't copy the card.", kind: :error)
  }
}

fn duty_class(duty: Duty) -> HtmlName {
  match duty {
    :phones(_) => "answering"
    :away(kind) => "away kind-{kind.name}"
    :off => "away kind-off"
  }
}

view DayCard(agent: Agent) {
  live day = entries(agent)

  <article class="day-card" aria-label={agent.name}>
    <header>
      <Avatar name={agent.name}/>
      <div>
        <h3>{agent.name}</h3>
        <small class="muted">
          "{plan.current.line_name(agent.home)} · {agent.shift.hours.label()}"
        </small>
        if is_changed(plan.current, agent) { <span class="badge warning changed">"Changed"</span> }
      </div>
      <button
        class="ghost icon"
        aria-label="Copy {agent.name}'s card"
        data-tip="Copy as text"
        on.click={copy_card(agent)}
      >
        <Icon name={icons.copy_icon}/>
      </button>
    </header>
    <div class="ribbon">
      for entry in @day key entry.span.from {
        <span class={duty_class(entry.duty)} style.flex-grow={entry.span.length()}></span>
      }
    </div>
    <ol>
      for entry in @day key entry.span.from {
        <li
          class={duty_class(entry.duty)}
          class.lent={entry.duty is :phones(line) and line != agent.home}
        >
          <span>"{entry.span.label()} "</span>
          match entry.duty {
            :phones(_) => <Icon name={icons.headset}/>
            :away(kind) => <KindIcon kind={kind}/>
            :off => <Icon name={icons.door_open}/>
          }
          {entry.duty.label(plan.current)}
        </li>
      }
    </ol>
    for i, caution in cautions(plan.current, agent) key i { <p class="warning">{caution}</p> }
  </article>
}
