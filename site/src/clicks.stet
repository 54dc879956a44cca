// What a click's count tells. It's 0 from the keyboard, and goes up with each quick click.

// A press can put another row or another offer under the pointer, and the rest of a double click
// mustn't act on that one too.
pub fn is_first_press(event: PointerEvent) -> Bool { event.click_count < 2 }

pub fn is_from_pointer(event: PointerEvent) -> Bool { event.click_count > 0 }
