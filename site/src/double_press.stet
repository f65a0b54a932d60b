// A button that moves the page puts something else under the second half of a double click or tap.
// Stet drops some of those, but not on the pad, nor if the page is too busy to hear them in time.
import browser

const double_press_ms = 500.0

// A finger can press a button from a few pixels outside it.
const slack = 12.0

// The latest click on a JumpButton.
var first_half: PointerEvent? = none

// Whether the press that's under way is a second half. Only what acts before the click has to ask.
pub var is_ignoring = false

// A button that moves the page. A click that's made by a key has no second half.
pub view JumpButton(children: view(), ...button) {
  <button on.click={if event.click_count > 0 { @first_half = event }} ...>
    children()
  </button>
}

// These listeners capture, so they run before any of the page's handlers.
task ignore_second_halves {
  window.on_pointerdown(press => judge(press), capture: true)
  window.on_click(click => drop_if_ignored(click), capture: true)

  // A listener lasts only as long as the task that added it, so this one must never end.
  await until false
}

// A second half doesn't take the focus or select a word. It's still passed on, since any press of
// the mouse or a stylus has to drop a resting finger's mark.
fn judge(press: browser.PointerEvent) {
  @is_ignoring = is_second_half(press)
  if @is_ignoring { press.prevent_default() }
}

// Whether a press comes just after the first half, and where its button was.
fn is_second_half(press: browser.PointerEvent) -> Bool {
  click = @first_half else return false
  press.time_stamp - click.time_stamp <= double_press_ms
    and -slack <= click.x + (press.client_x - click.client_x) <= click.width + slack
    and -slack <= click.y + (press.client_y - click.client_y) <= click.height + slack
}

fn drop_if_ignored(click: browser.PointerEvent) {
  if @is_ignoring and click.detail > 0 {
    click.prevent_default()
    click.stop_propagation()
  }

  @is_ignoring = false
}
