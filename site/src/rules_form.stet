import ./form_parts { FormDialog, LengthSelect }
import ./plan

pub view RulesForm(on.close) {
  var rules = plan.current.rules

  fn save() {
    chosen = @rules
    plan.change(it => it.rules = chosen)
    on.close()
  }

  <FormDialog title="Rules for suggestions" on.save={save()} on.close={on.close()}>
    <label>"Longest stretch of work" <LengthSelect length={edit @rules.longest_stretch}/></label>
    <p class="muted">
      "No suggestion goes over this, and any day that does is flagged. Training counts as work."
    </p>
    <div class="field-row">
      <label>
        "Shortest stretch of work" <LengthSelect length={edit @rules.shortest_stretch}/>
      </label>
      <label>"Time either side of lunch" <LengthSelect length={edit @rules.lunch_margin}/></label>
    </div>
    <p class="muted">
      "These two keep rests apart, and lunch away from the ends of a shift. "
      "Suggestions come as close to them as a shift allows, and then look for the least waiting."
    </p>
  </FormDialog>
}
