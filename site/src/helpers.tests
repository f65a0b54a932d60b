import test_tabs { BrowserTab, css, open_tab, role, wait }

// Moves the pointer to a place that's given in the pad's own points.
pub fn point(tab: BrowserTab, x: F64, y: F64) { tab.point_at(role(:img, "Writing pad"), x, y) }

pub fn write(tab: BrowserTab, places: [(F64, F64)]) {
  for i, (x, y) in places {
    point(tab, x, y)
    if i == 0 { tab.pointer_down() }
  }

  tab.pointer_up()
}

// The shape of the one path that a selector finds.
pub fn shape(tab: BrowserTab, selector: Str) -> Text {
  tab.attribute(css(selector), "d") else panic("{selector} has no shape")
}

// The shapes of all the paths that are drawn side by side under a selector.
pub fn shapes(tab: BrowserTab, selector: Str) -> List<Text> {
  List.filled_by(tab.count(css(selector)), i => shape(tab, "{selector}:nth-of-type({i + 1})"))
}

// Presses the signing button, and waits for the pen to finish.
pub fn sign(tab: BrowserTab, times: Int = 1) {
  for _ in 0..times {
    tab.click(css(".sign"))
    wait(3s)
  }
}

pub fn open_desk() -> BrowserTab {
  tab = open_tab("/")
  tab.set_frame_rate(4)
  tab
}
