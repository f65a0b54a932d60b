import test_tabs { BrowserTab, css, role }

// Moves the pointer to a place that's given in the pad's own points.
pub fn point(tab: BrowserTab, x: F64, y: F64) { tab.point_at(role(:img, "Writing pad"), x, y) }

pub fn write(tab: BrowserTab, places: [(F64, F64)]) {
  for i, (x, y) in places {
    point(tab, x, y)
    if i == 0 { tab.pointer_down() }
  }

  tab.pointer_up()
}

// The shape of the one path that a selector finds.
pub fn shape(tab: BrowserTab, selector: Str) -> Text {
  tab.attribute(css(selector), "d") else panic("{selector} has no shape")
}
