// Open takes the page to the pad, so the second half of a double click or tap on it lands on
// something else. Stet keeps that from pressing another button, but the pad isn't one.

const double_press_ms = 500.0

// A finger can press a button from a few pixels outside it.
const slack = 12.0

var latest: PointerEvent? = none

// A click that's made by a key has no second half.
pub fn note(click: PointerEvent) {
  if click.click_count > 0 { @latest = click }
}

// Whether a press comes just after the click that was noted, and where its button was.
pub fn is_second_half(press: PointerEvent) -> Bool {
  click = @latest else return false
  press.time_stamp - click.time_stamp <= double_press_ms
    and -slack <= click.x + (press.client_x - click.client_x) <= click.width + slack
    and -slack <= click.y + (press.client_y - click.client_y) <= click.height + slack
}
