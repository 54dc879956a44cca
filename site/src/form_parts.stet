// What the page's forms share.
import widgets/dialog
import ./clock { Length, Time, length_label, slots_per_day, time_label }
import ./plan

// A form in a dialog. A click outside doesn't close it, since that would lose what was typed. It
// can't be saved once another tab has changed the plan that it was filled in from.
pub view FormDialog(
  title: Str,
  mistake: Str = "",
  save_label: Str = "Save",
  on.save,
  on.close,
  more_buttons: view(),
  children: view(),
) {
  live since_opening = plan.watch()

  <dialog.AlertDialog class="form-dialog" aria-label={title} on.close={on.close()}>
    <form on.submit={if not @since_opening.has_changed { on.save() }}>
      <h2>{title}</h2>
      children()
      if @since_opening.has_changed {
        <p class="alert warning" role="alert">
          "Another tab changed the plan. Cancel, and try again."
        </p>
      } else if not mistake.is_empty() {
        <p class="alert danger" role="alert">{mistake}</p>
      }
      <footer>
        more_buttons()
        <button type="button" on.click={on.close()}>"Cancel"</button>
        <button class="primary" disabled={@since_opening.has_changed}>{save_label}</button>
      </footer>
    </form>
  </dialog.AlertDialog>
}

pub view TimeSelect(edit time: Time, ...select) {
  <select value={edit @time} ...>
    for choice in 0..=slots_per_day { <option value={choice}>{time_label(choice)}</option> }
  </select>
}

pub view LengthSelect(edit length: Length, ...select) {
  <select value={edit @length} ...>
    for choice in 1..=slots_per_day { <option value={choice}>{length_label(choice)}</option> }
  </select>
}
