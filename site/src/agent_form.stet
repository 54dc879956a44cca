import icons { Icon }
import text_search
import widgets/combobox { Option }
import widgets/toasts
import ./agent_draft { AgentDraft, LoanDraft }
import ./clicks { is_first_press }
import ./form_parts { FormDialog, LengthSelect, TimeSelect }
import ./plan
import ./shift { Break, Kind, most_breaks }

pub view AgentForm(initial: AgentDraft, on.close) {
  var draft = initial
  var mistake = ""

  fn save() {
    agent = @draft.finish(plan.current.unused_agent_id(), plan.current.time_now()) catch e {
      @mistake = e.message
      return
    }

    plan.change(it => it.put_agent(agent))
    unplaced: Int = agent.shift.unplaced_count()
    if unplaced > 0 {
      toasts.show("{agent.name} has {unplaced.with_noun("break", "breaks")} to place on the board.")
    }

    on.close()
  }

  <FormDialog
    title={if initial.id is none { "New agent" } else { initial.name }}
    mistake={@mistake}
    on.save={save()}
    on.close={on.close()}
  >
    <div class="field-row">
      <label>"Name" <input autofocus autocomplete="off" value={edit @draft.name}/></label>
      <label>
        "Own line"
        <select value={edit @draft.home}>
          for line in plan.current.lines { <option value={line.id}>{line.name}</option> }
        </select>
      </label>
    </div>
    <div class="field-row">
      <label>"Shift starts" <TimeSelect time={edit @draft.from}/></label>
      <label>"Shift ends" <TimeSelect time={edit @draft.to}/></label>
    </div>
    <TimeOffFields draft={edit @draft}/>
    <BreakFields breaks={edit @draft.breaks}/>
    if plan.current.lines.size > 1 {
      <fieldset>
        <legend>"Other lines they know"</legend>
        <SkillField draft={edit @draft}/>
        <LoanFields draft={edit @draft}/>
      </fieldset>
    }
  </FormDialog>
}

view TimeOffFields(edit draft: AgentDraft) {
  live rest = @draft.rest_of_day(plan.current.time_now())

  // The button that's pressed goes, so the focus has to go somewhere else.
  fn add() {
    @draft.set_time_off(@draft.from, @draft.to)
    Window.focus("time-off")
  }

  <fieldset>
    <legend>"Time off"</legend>
    if @draft.has_time_off {
      <div class="field-row">
        <TimeSelect id="time-off" aria-label="Start of time off" time={edit @draft.off_from}/>
        <TimeSelect aria-label="End of time off" time={edit @draft.off_to}/>
        <RemoveButton aria-label="Clear the time off" on.remove={@draft.has_time_off = false}/>
      </div>
    }
    <div class="row">
      <button
        type="button"
        class="small"
        disabled={@rest is none}
        on.click={if @rest is some(span) { @draft.set_time_off(span.from, span.to) }}
      >
        <Icon name={icons.door_open}/>"Rest of the day"
      </button>
      if not @draft.has_time_off {
        <AddButton on.click={add()}>"Add time off"</AddButton>
      }
    </div>
  </fieldset>
}

view BreakFields(edit breaks: List<Break>) {
  <fieldset>
    <legend>"Breaks and training, up to {most_breaks}"</legend>
    for i in 0..@breaks.size {
      <div class="field-row">
        <select aria-label="Kind of break {i + 1}" value={edit @breaks[i].kind}>
          for kind in Kind.all { <option value={kind.name}>{kind.label}</option> }
        </select>
        <LengthSelect aria-label="Length of break {i + 1}" length={edit @breaks[i].length}/>
        <RemoveButton aria-label="Remove break {i + 1}" on.remove={_ = @breaks.remove(i)}/>
      </div>
    }
    if @breaks.size < most_breaks {
      <div class="row">
        <AddButton on.click={@breaks.push(Break { kind: :coffee, length: 1 })}>
          "Add a break"
        </AddButton>
        <AddButton on.click={@breaks.push(Break { kind: :training, length: 4 })}>
          "Add training"
        </AddButton>
      </div>
    }
  </fieldset>
}

view SkillField(edit draft: AgentDraft) {
  var search = ""
  live others = plan.current.lines.filter(line => line.id != @draft.home)
  live known = @others.filter(line => @draft.also_knows.has(line.id))
  live matching = @others.filter(line => text_search.contains(line.name, @search))

  <combobox.MultiSelect
    aria-label="Also knows"
    chosen={@known.map(line => Option { value: "{line.id}", label: line.name })}
    options={@matching.map(line => Option { value: "{line.id}", label: line.name })}
    on.search={@search = value}
    on.change={@draft.also_knows = value.filter_map(option => option.value.to_int())}
  />
}

view LoanFields(edit draft: AgentDraft) {
  for i in 0..@draft.loans.size {
    <div class="field-row">
      <select aria-label="Line of cover {i + 1}" value={edit @draft.loans[i].line}>
        for line in plan.current.lines { <option value={line.id}>{line.name}</option> }
      </select>
      <TimeSelect aria-label="Start of cover {i + 1}" time={edit @draft.loans[i].from}/>
      <TimeSelect aria-label="End of cover {i + 1}" time={edit @draft.loans[i].to}/>
      <RemoveButton aria-label="Remove cover {i + 1}" on.remove={_ = @draft.loans.remove(i)}/>
    </div>
  }
  if @draft.other_lines().first() is some(line) {
    <div class="row">
      <AddButton on.click={@draft.loans.push(LoanDraft { line, from: @draft.from, to: @draft.to })}>
        "Add time on another line"
      </AddButton>
    </div>
  }
}

view AddButton(children: view(), ...button) {
  <button type="button" class="small" ...><Icon name={icons.plus}/>children()</button>
}

view RemoveButton(on.remove, ...button) {
  <button type="button" class="ghost icon" on.click={if is_first_press(event) { on.remove() }} ...>
    <Icon name={icons.x}/>
  </button>
}
