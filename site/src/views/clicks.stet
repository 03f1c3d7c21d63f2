// Telling a new click from the second half of a double click. Stet ignores that half by itself only
// if it lands on a new control.
pub fn is_first_click(event: PointerEvent) -> Bool { event.click_count <= 1 }
