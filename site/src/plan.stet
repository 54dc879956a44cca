// The plan that the page is showing, which is kept in the browser.
import storage
import ./sample { sample_desk }

live saved = storage.slot("desk", sample_desk())

pub live desk = @saved.value
pub live is_unreadable = @saved.is_unreadable
