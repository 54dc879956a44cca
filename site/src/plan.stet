// The plan that the page is showing, which is kept in the browser.
import storage
import ./desk { Desk }
import ./sample { sample_desk }

// This goes up at every change, so that anything which was about an earlier plan can tell.
pub var version = 0

live saved = storage.slot("desk", sample_desk(), on.outside_change: @version += 1)

pub live current = @saved.value
pub live is_unreadable = @saved.is_unreadable

pub fn set(next: Desk) {
  if next == @current { return }
  @version += 1
  @saved.set(next)
}
