// The plan that the page is showing, which is kept in the browser.
import storage
import extra/undo { History }
import ./desk { Desk }
import ./sample { sample_desk }

// This goes up at every change, so that anything which was about an earlier plan can tell.
pub var version = 0

var history = History<Desk>.new(max_steps: 200)

live saved = storage.slot("desk", sample_desk(), on.outside_change: notice_other_tab())

pub live current = @saved.value
pub live is_unreadable = @saved.is_unreadable
pub live is_untouched = @saved.found is none
pub live can_undo = @history.can_undo()
pub live can_redo = @history.can_redo()

// Saves a new plan, as one step of Undo.
pub fn set(next: Desk) {
  if next == @current { return }
  @history.record(@current)
  save(next)
}

pub fn change(make_change: fn(edit Desk)) {
  var next = copy @current
  make_change(edit next)
  set(next)
}

pub fn step_back() {
  var earlier = copy @current
  if @history.undo(edit earlier) { save(earlier) }
}

pub fn step_forward() {
  var later = copy @current
  if @history.redo(edit later) { save(later) }
}

fn save(next: Desk) {
  @version += 1
  @saved.set(next)
}

// An Undo from here would erase the other tab's work.
fn notice_other_tab() {
  @history.clear()
  @version += 1
}
