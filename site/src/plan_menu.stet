// What can be done with the plan as a whole. Undo takes back any of it.
import browser
import icons { Icon }
import json
import uploads
import widgets/dialog
import widgets/menus
import widgets/toasts
import ./desk { Desk }
import ./plan
import ./sample { sample_desk }

pub view PlanMenu() {
  var is_opening = false

  <menus.Menu class="ghost">
    view label() { "Plan" <Icon name={icons.chevron_down}/> }
    <menus.MenuItem on.click={download()}>"Save to a file"</menus.MenuItem>
    <menus.MenuItem on.click={@is_opening = true}>"Open a file"</menus.MenuItem>
    <menus.MenuItem on.click={start_empty()}>"Start an empty desk"</menus.MenuItem>
    <menus.MenuItem on.click={replace_plan(sample_desk(), "Loaded the sample desk.")}>
      "Load the sample desk"
    </menus.MenuItem>
  </menus.Menu>
  if @is_opening { <OpenDialog on.close={@is_opening = false}/> }
}

fn download() {
  Files.download(File([json.encode(plan.current)], "break-slots.json"))
}

fn start_empty() { replace_plan(Desk(), "Started an empty desk.") }

fn replace_plan(next: Desk, news: Str) {
  if next == plan.current { return }
  plan.set(next)
  toasts.show("{news} Undo brings back the last plan.")
}

view OpenDialog(on.close) {
  var has_failed = false

  action open(file: File) {
    restart if running

    text = await Files.read_text(file) else ""
    opened = json.try_decode<Desk>(text)
    @has_failed = opened is none
    replace_plan(opened else return, "Opened the file.")
    await on.close()
  }

  <dialog.Dialog aria-label="Open a plan" on.close={on.close()}>
    <div class="stack">
      <h2>"Open a plan"</h2>
      <uploads.DropZone class="empty" on.files={for file in value { open(file) }}>
        <p>"Drop a file that was saved from this page."</p>
        <uploads.FileButton
          accept=".json"
          multiple={false}
          on.files={for file in value { open(file) }}
        >
          "Choose a file"
        </uploads.FileButton>
      </uploads.DropZone>
      if @has_failed {
        <p class="alert danger" role="alert">"That file isn't a plan, so nothing has changed."</p>
      }
      <div class="row"><button class="end" on.click={on.close()}>"Cancel"</button></div>
    </div>
  </dialog.Dialog>
}
