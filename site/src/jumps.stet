// A button that moves the page puts something else under the second half of a double click or tap.
// Stet drops some of those, but not on the pad, nor if the page is too busy to hear them in time.
import browser

const double_press_ms = 500.0

// A finger can press a button from a few pixels outside it.
const slack = 12.0

var latest: PointerEvent? = none
var is_ignoring = false

// A click that's made by a key has no second half.
pub fn note(click: PointerEvent) {
  if click.click_count > 0 { @latest = click }
}

// Whether a press comes just after the click that was noted, and where its button was.
pub fn is_second_half(press: PointerEvent) -> Bool {
  click = @latest else return false
  press.time_stamp - click.time_stamp <= double_press_ms
    and -slack <= click.x + (press.client_x - click.client_x) <= click.width + slack
    and -slack <= click.y + (press.client_y - click.client_y) <= click.height + slack
}

// A second half doesn't take the focus or select a word, and the click that it ends in is dropped.
pub fn screen(press: PointerEvent) {
  @is_ignoring = is_second_half(press)
  if @is_ignoring { press.prevent_default() }
}

task drop_clicks {
  window.on_click(click => drop_if_ignored(click), capture: true)
  await until false
}

fn drop_if_ignored(click: browser.PointerEvent) {
  if @is_ignoring and click.detail > 0 {
    click.prevent_default()
    click.stop_propagation()
  }

  @is_ignoring = false
}
