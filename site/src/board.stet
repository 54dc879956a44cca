// The board has a section for each line, with its waits above its agents' days.
import ./agent_draft { AgentDraft }
import ./agent_form { AgentForm }
import ./agent_row { AgentRow }
import ./calls_text { calls_label }
import ./clock { Span }
import ./erlang { seconds_label }
import ./hand
import ./hand_view { HandBar }
import ./line { Line }
import ./outlook { average_wait, estimates }
import ./plan
import ./shift { Kind }
import ./timeline { HourMarks, KindIcon }
import ./wait_chart { WaitChart }

pub view Board() {
  var editing: AgentDraft? = none
  live hours = plan.current.hours()

  fn open_form(agent: Size) {
    hand.let_go()
    @editing = AgentDraft.of(plan.current.agents[agent])
  }

  <div class="board">
    <div class="board-width" style.--slots={@hours.length()}>
      for index, line in plan.current.lines {
        <LineSection index={index} line={line} hours={@hours} on.edit={open_form(value)}/>
      }
    </div>
  </div>
  <Legend/>
  if hand.held is some(target) { <HandBar target={target}/> }
  if @editing is some(draft) { <AgentForm initial={draft} on.close={@editing = none}/> }
}

view LineSection(index: Size, line: Line, hours: Span, on.edit: Size) {
  live slots = estimates(hand.preview, index)
  live average = average_wait(@slots[plan.current.time_now()..])

  <section class="line" id="line-{line.id}" aria-label={line.name}>
    <header>
      <h2>{line.name}</h2>
      <span class="badge" class.danger={@average is :overloaded}>
        if @average is :average(_) { "Average wait " }
        {@average.label()}
      </span>
      <small class="muted">
        "{calls_label(line.total_calls())} of {seconds_label(line.call_seconds)}"
        " · target {seconds_label(line.target_seconds)}"
      </small>
    </header>
    <WaitChart line={line.id} slots={@slots} hours={hours} now={plan.current.time_now()}/>
    <div class="lane"><div class="lane-name"></div><HourMarks hours={hours}/></div>
    for position, agent in hand.preview.agents {
      if agent.home == line.id {
        <AgentRow index={position} agent={agent} hours={hours} on.edit={on.edit(position)}/>
      }
    }
  </section>
}

view Legend() {
  <ul class="legend" aria-label="Key">
    for kind in Kind.all {
      <li><span class="swatch kind-{kind.name}"><KindIcon kind={kind}/></span>{kind.label}</li>
    }
    <li><span class="swatch on-loan"></span>"On another line"</li>
    <li><span class="swatch time-off"></span>"Off"</li>
    <li><span class="swatch too-long"></span>"Too long without a rest"</li>
    <li class="is-late"><span class="swatch bar"></span>"Over target"</li>
    <li class="is-overloaded"><span class="swatch bar">"!"</span>"Overloaded"</li>
  </ul>
}
