// What can be done with the plan as a whole. Undo takes back any of it.
import browser
import icons { Icon }
import json
import uploads
import widgets/dialog
import widgets/menus
import widgets/toasts
import ./desk { Desk }
import ./form_parts { FormDialog }
import ./plan
import ./sample { sample_desk }

table Source | question: Str           | news: Str {
  file       | "Open this file?"       | "Opened the file."
  empty      | "Start an empty desk?"  | "Started an empty desk."
  sample     | "Load the sample desk?" | "Loaded the sample desk."
}

data Replacement { desk: Desk, source: Source }

pub view PlanMenu() {
  var is_opening = false
  var asking: Replacement? = none

  fn propose(desk: Desk, source: Source) {
    @is_opening = false
    if desk == plan.current { return }
    next = Replacement { desk, source }
    if is_leads_own(plan.current) { @asking = next } else { replace_plan(next) }
  }

  fn replace_plan(next: Replacement) {
    plan.set(next.desk)
    toasts.show("{next.source.news} Undo brings back the last plan.")
    @asking = none
  }

  <menus.Menu class="ghost">
    view label() { "Plan" <Icon name={icons.chevron_down}/> }
    <menus.MenuItem on.click={download()}>"Save to a file"</menus.MenuItem>
    <menus.MenuItem on.click={@is_opening = true}>"Open a file"</menus.MenuItem>
    <menus.MenuItem on.click={propose(Desk(), :empty)}>"Start an empty desk"</menus.MenuItem>
    <menus.MenuItem on.click={propose(sample_desk(), :sample)}>
      "Load the sample desk"
    </menus.MenuItem>
    if plan.replaced_unreadable is some(text) {
      <menus.MenuItem on.click={download_unreadable(text)}>
        "Download the unreadable plan"
      </menus.MenuItem>
    }
  </menus.Menu>
  if @is_opening {
    <OpenDialog on.open={propose(value, :file)} on.close={@is_opening = false}/>
  }
  if @asking is some(next) {
    <FormDialog
      title={next.source.question}
      save_label="Replace"
      on.save={replace_plan(next)}
      on.close={@asking = none}
    >
      view more_buttons() {
        <button type="button" on.click={download()}>"Save to a file"</button>
      }
      <p>"This replaces your plan. Undo can bring it back, but only until the page is reloaded."</p>
    </FormDialog>
  }
}

fn is_leads_own(desk: Desk) -> Bool { not desk.lines.is_empty() and desk != sample_desk() }

fn download() {
  Files.download(File([json.encode(plan.current)], "break-slots.json"))
}

pub fn download_unreadable(text: Str) {
  Files.download(File([text], "break-slots-unreadable.json"))
}

view OpenDialog(on.open: Desk, on.close) {
  var has_failed = false

  action open(file: File) {
    restart if running

    text = await Files.read_text(file) else ""
    opened = json.try_decode<Desk>(text)
    @has_failed = opened is none
    await on.open(opened else return)
  }

  <dialog.Dialog aria-label="Open a plan" on.close={on.close()}>
    <div class="stack">
      <h2>"Open a plan"</h2>
      <uploads.DropZone class="empty" on.files={for file in value { open(file) }}>
        <p>"Drop a file that was saved from this page."</p>
        <uploads.FileButton
          accept=".json"
          multiple={false}
          on.files={for file in value { open(file) }}
        >
          "Choose a file"
        </uploads.FileButton>
      </uploads.DropZone>
      if @has_failed {
        <p class="alert danger" role="alert">"That file isn't a plan, so nothing has changed."</p>
      }
      <div class="row"><button class="end" on.click={on.close()}>"Cancel"</button></div>
    </div>
  </dialog.Dialog>
}
