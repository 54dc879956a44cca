import ./clock { length_label }
import ./comfort { lunch_give }
import ./form_parts { FormDialog, LengthSelect }
import ./plan

pub view RulesForm(on.close) {
  var rules = plan.current.rules

  fn save() {
    chosen = @rules
    plan.change(it => it.rules = chosen)
    on.close()
  }

  <FormDialog title="Rules for suggestions" on.save={save()} on.close={on.close()}>
    <label>"Longest stretch of work" <LengthSelect length={edit @rules.longest_stretch}/></label>
    <p class="muted">
      "No suggestion goes over this, and any day that does is flagged. Training counts as work."
    </p>
    <div class="field-row">
      <label>
        "Shortest stretch of work" <LengthSelect length={edit @rules.shortest_stretch}/>
      </label>
      <label>"Time either side of lunch" <LengthSelect length={edit @rules.lunch_margin}/></label>
    </div>
    <p class="muted">
      "These two keep rests apart, and lunch away from the ends of a shift. "
      "The time either side of lunch may give way by up to {length_label(lunch_give)}, but the shortest stretch doesn't. "
      "If a shift can't manage even that, suggestions come as close as it allows. "
      "A day may also stay as it is, if every break is placed and no stretch is too long."
    </p>
    <div class="muted">
      <p>"Among those choices, Suggest breaks and the star prefer, in this order:"</p>
      <ol>
        <li>"The least overload"</li>
        <li>"The fewest quarter hours with calls and nobody on the line"</li>
        <li>"The least waiting beyond the line's target, added over all callers"</li>
        <li>"The most agents left on an overloaded line during the agent's breaks and training"</li>
        <li>"The best spacing, by these Rules as they're set"</li>
        <li>"The least waiting"</li>
      </ol>
      <p>
        "Once Now is set, Suggest breaks prefers moving the fewest of an agent's breaks to the last three."
      </p>
    </div>
  </FormDialog>
}
