// The list of agents.
import fields
import icons { Icon }
import extra/data_table { DataTable, column }
import widgets/toasts
import ./agent { Agent }
import ./agent_draft { AgentDraft }
import ./agent_form { AgentForm }
import ./clicks { is_first_press }
import ./clock { length_label }
import ./desk { Desk }
import ./plan

data TeamRow { id: Int, name: Text, line: Text, hours: Text, breaks: Text, also_knows: Text }
pub TeamRow is fields.Fields

fn row_for(desk: Desk, agent: Agent) -> TeamRow {
  TeamRow {
    id: agent.id,
    name: agent.name,
    line: desk.line_name(agent.home),
    hours: agent.shift.hours.label()
      + (agent.shift.time_off.map(off => ", Off {off.label()}") else ""),
    breaks: agent.shift.breaks.map(it => "{it.kind.label} {length_label(it.length)}").join(", "),
    also_knows: agent.also_knows.map(id => desk.line_name(id)).join(", "),
  }
}

pub view TeamScreen() {
  var editing: AgentDraft? = none
  live columns = [
    column("name", "Agent"),
    column("line", "Line", filter: true),
    column("hours", "Shift", cell_class: "wrap"),
    column("breaks", "Breaks and training", sortable: false, cell_class: "wrap"),
    column("also_knows", "Other lines"),
    data_table.actions_column("Actions", width: 96),
  ]
  live rows = plan.current.agents.map(agent => row_for(plan.current, agent))
  live table = data_table.table(@rows, row => "{row.id}", @columns)

  <div class="toolbar">
    <hgroup>
      <h2>"Team"</h2><p>"Who is in, and which breaks and training each of them is due."</p>
    </hgroup>
    if plan.current.lines.first() is some(line) {
      <button class="primary" on.click={@editing = AgentDraft { home: line.id }}>
        <Icon name={icons.plus}/>"Add an agent"
      </button>
    }
  </div>
  if plan.current.lines.is_empty() {
    <p class="empty">"Add a phone line under Calls first, so that agents have one to answer."</p>
  } else {
    <div class="sheet">
      <DataTable table={@table} label="Agents" empty="There are no agents yet.">
        view cell(row, field) {
          if field == "actions" {
            <RowButtons id={row.id} on.edit={@editing = value}/>
          } else {
            "{@table.cell_text(row, field)}"
          }
        }
      </DataTable>
    </div>
  }
  if @editing is some(draft) { <AgentForm initial={draft} on.close={@editing = none}/> }
}

view RowButtons(id: Int, on.edit: AgentDraft) {
  agent = plan.current.agents.first_where(it => it.id == id) else return

  <button
    class="ghost icon"
    aria-label="Edit {agent.name}"
    on.click={on.edit(AgentDraft.of(agent))}
  >
    <Icon name={icons.pencil}/>
  </button>
  <button
    class="ghost icon"
    aria-label="Remove {agent.name}"
    on.click={if is_first_press(event) { remove(agent) }}
  >
    <Icon name={icons.trash_2}/>
  </button>
}

fn remove(agent: Agent) {
  toasts.show("Removed {agent.name}. Undo brings them back.")
  plan.change(it => it.remove_agent(agent.id))
}
