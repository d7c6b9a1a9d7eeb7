// An order puts the next car in hand at once, so the rest of a double click or tap would be an
// order for that one. A space has to drop it, since it's the same control whichever car is in hand.
//
// The ticket's buttons need none of this. Each car's ticket has its own, and Stet drops a press on
// a control that has just taken another's place.

// These are real milliseconds, which a pause doesn't stop.
const double_click_time = 500.0

// How many pixels a finger may slip between two taps that were meant for one spot.
const finger_slip = 16.0

// `finger` is where the screen was touched, if it was.
data Click { space: Int, at: F64, finger: (F64, F64)? }

// A dropped click is never among these, so it doesn't make the half second any longer.
var first_clicks: List<Click> = []

pub fn watch_for_repeat(space: Int, event: PointerEvent) {
  @first_clicks.retain(first => is_recent(first, event))
  @first_clicks.push(Click { space, at: event.time_stamp, finger: finger_of(event) })
}

pub fn is_repeat(space: Int, event: PointerEvent) -> Bool {
  @first_clicks.any(
    first => is_recent(first, event) and (first.space == space or has_slipped_from(first, event))
  )
}

fn is_recent(first: Click, event: PointerEvent) -> Bool {
  event.time_stamp - first.at <= double_click_time
}

// Whether a click on another space was meant for the first one's spot. The browser counts a mouse's
// clicks on one spot, but may not count a finger's, so a tap is measured.
fn has_slipped_from(first: Click, event: PointerEvent) -> Bool {
  event.click_count > 1 or are_close(first.finger, finger_of(event))
}

fn finger_of(event: PointerEvent) -> (F64, F64)? {
  if event.touch { (event.client_x, event.client_y) } else { none }
}

fn are_close(first: (F64, F64)?, second: (F64, F64)?) -> Bool {
  first is some(a) and second is some(b) and (a.0 - b.0).hypot(a.1 - b.1) <= finger_slip
}
