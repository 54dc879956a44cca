// What shows while a break is picked up.
import icons { Icon }
import ./alternatives { Alternative, BreakRef }
import ./clock { Span, time_label }
import ./hand
import ./now_view
import ./plan
import ./shading { cell_label, effect_on_agent, effect_on_callers, shade }
import ./timeline { KindIcon, percent_of }

// A cell under each slot in which the break could start.
pub view ShadeStrip(hours: Span) {
  <div
    class="shades"
    id="shades"
    role="group"
    aria-label="Places to start"
    on.pointerleave={hand.aim_at_origin()}
  >
    for option in hand.options key option.span.from { <ShadeCell option={option} hours={hours}/> }
  </div>
}

view ShadeCell(option: Alternative, hours: Span) {
  start = option.span.from
  level = shade(option, hand.options)

  <button
    class={
      if level is some(depth) {
        "plain shade shade-{depth}"
      } else {
        "plain shade shade-overloaded"
      }
    }
    class.is-best={hand.best?.span == option.span}
    class.is-aimed={hand.aimed?.span == option.span}
    class.is-tiring={not option.shift.long_stretches(plan.current.rules.longest_stretch).is_empty()}
    class.is-awkward={option.is_badly_spaced(hand.options)}
    id={hand.shade_id(start)}
    tabindex="-1"
    aria-label="Start at {time_label(start)}. {effect_on_callers(option)}"
    style.left="{percent_of(hours, start - hours.from)}%"
    style.width="{percent_of(hours, 1)}%"
    on.pointermove={hand.aim_near(start)}
    on.click={hand.put_down_at(start)}
  >
    {cell_label(option)}
  </button>
}

pub view HandBar(target: BreakRef) {
  agent = plan.current.agents.get(target.agent) else return
  item = agent.shift.breaks.get(target.item) else return

  <div class="hand-bar" class.is-raised={hand.is_bar_raised} role="region" aria-label="Picked up">
    <span class="swatch kind-{item.kind.name}"><KindIcon kind={item.kind}/></span>
    <div class="hand-words" role="status">
      <strong>
        "{agent.name}, {item.kind.label.lower_ascii()}"
        if hand.aimed is some(option) { " at {option.span.label()}" }
      </strong>
      if hand.aimed is some(option) {
        <p class.danger={option.worst is :overloaded}>{effect_on_callers(option)}</p>
        if effect_on_agent(option, hand.options, plan.current.rules.longest_stretch)
            is some(effect) {
          <p class="warning">{effect}</p>
        }
      } else if hand.options.is_empty() {
        <p class="warning">"There's no gap in this shift{now_view.from_now} that's long enough."</p>
      } else {
        <p>"Choose a shaded slot, or use the arrow keys and Enter."</p>
      }
      if hand.aimed is none and agent.shift.is_excused(item) {
        <p>"It's excused by time off, so it needn't be moved."</p>
      }
    </div>
    <div class="row">
      if hand.best is some(best) {
        <button class="primary" on.click={hand.put_down_at(best.span.from)}>
          <Icon name={icons.star}/>"Best: {time_label(best.span.from)}"
          if best.worst is :overloaded { ", overloaded" }
        </button>
      }
      <button disabled={hand.aimed is none} on.click={hand.put_down_pinned(not item.is_pinned)}>
        if item.is_pinned { "Unpin" } else { "Pin" }
      </button>
      <button disabled={item.start is none} on.click={hand.unplace()}>"Unplace"</button>
      <button class="ghost" on.click={hand.put_back()}>"Cancel"</button>
    </div>
    <ul class="legend" aria-label="Key to the shades">
      <li>"Each cell is a start. Darker adds more waiting."</li>
      <li><span class="swatch shade-1 is-tiring">"12"</span>"Too long without a rest"</li>
      <li><span class="swatch shade-1 is-awkward"></span>"Rests badly spaced"</li>
      <li><span class="swatch shade-overloaded">"!"</span>"Overloaded"</li>
    </ul>
  </div>
}
