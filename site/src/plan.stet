// The plan that the page is showing, which is kept in the browser.
import storage
import extra/undo { History }
import ./desk { Desk }
import ./sample { sample_desk }

// This goes up at every change, including Undo, Redo and another tab's.
var version = 0

var history = History<Desk>.new(max_steps: 200)

live saved = storage.slot("desk", sample_desk(), on.outside_change: notice_other_tab())

// The slot above keeps a text here when it replaces one that it couldn't read.
live set_aside = storage.slot<Text>("desk.unread", "", from_text: as_found)

fn as_found(text: Str) -> Text? { text }

pub live current = @saved.value
pub live is_unreadable = @saved.is_unreadable
pub live replaced_unreadable: Text? = @set_aside.found
pub live is_untouched = @saved.found is none
pub live can_undo = @history.can_undo()
pub live can_redo = @history.can_redo()

// For anything that's only true of the plan as it was. It watches from when it's made or restarted.
pub helper watch() {
  var seen = @version
  pub live has_changed = @seen != @version

  pub fn restart() { @seen = @version }
}

// The saved plan as the browser has it, even if it can't be read.
pub fn saved_text() -> Text? { Storage.get(:local, "desk") }

// Saves a new plan, as one step of Undo.
pub fn set(next: Desk) {
  if next == @current { return }
  @history.record(@current)
  save(next)
}

pub fn change(make_change: fn(edit Desk)) {
  var next = copy @current
  make_change(edit next)
  set(next)
}

pub fn step_back() {
  var earlier = copy @current
  if @history.undo(edit earlier) { save(earlier) }
}

pub fn step_forward() {
  var later = copy @current
  if @history.redo(edit later) { save(later) }
}

fn save(next: Desk) {
  @version += 1
  @saved.set(next)
}

// An Undo from here would erase the other tab's work.
fn notice_other_tab() {
  @history.clear()
  @version += 1
}
