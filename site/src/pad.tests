import test_tabs { BrowserTab, css, open_tab, role }
import ./helpers { point, shape, shapes, write }

with test_tabs

// The left, top, right and bottom of a path, to the nearest point.
fn extent(path: Str) -> List<F64> {
  numbers = path
    .replace("M", "")
    .replace("Z", "")
    .replace(",", " ")
    .words()
    .list()
    .filter_map(word => word.to_float())
  (xs, ys) = (numbers.chunks(2).map(pair => pair[0]), numbers.chunks(2).map(pair => pair[1]))
  [xs.min(), ys.min(), xs.max(), ys.max()].filter_map(edge => edge.map(it => it.round()))
}

test "ink appears under the pointer, as wide as the nib, and stays as it was when the pen lifts" {
  tab = open_tab("/")
  point(tab, 300.0, 200.0)
  tab.pointer_down()
  point(tab, 300.0, 400.0)
  wet = shape(tab, ".pad .wet")
  tab.pointer_up()
  expect shape(tab, ".camera .stroke") == wet

  // The nib is 14 wide at 35°, so each corner is 5.7 across and 4.0 up from its middle.
  expect extent(wet) == [294.0, 196.0, 306.0, 404.0]
}

test "a pointer that isn't pressed leaves no mark" {
  tab = open_tab("/")
  write(tab, [(300.0, 200.0), (300.0, 400.0)])
  point(tab, 500.0, 300.0)
  expect tab.count(css(".camera .stroke, .pad .wet")) == 1
}

test "a finger writes too" {
  tab = open_tab("/")
  tab.finger_down(role(:img, "Writing pad"), 100.0, 100.0)
  tab.finger_move(role(:img, "Writing pad"), 150.0, 180.0)
  tab.finger_up()
  expect tab.count(css(".camera .stroke")) == 1
}

test "a second finger leaves no mark, and doesn't end the first one's stroke" {
  tab = open_tab("/")
  pad = role(:img, "Writing pad")
  tab.finger_down(pad, 300.0, 200.0)
  tab.finger_down(pad, 700.0, 500.0, finger: 2)
  tab.finger_move(pad, 800.0, 550.0, finger: 2)
  tab.finger_up(finger: 2)
  tab.finger_move(pad, 300.0, 400.0)
  tab.finger_up()
  expect extent(shape(tab, ".camera .stroke")) == [294.0, 196.0, 306.0, 404.0]
}

test "a stroke that the browser cancels is kept as far as it got, and the next one can begin" {
  tab = open_tab("/")
  pad = role(:img, "Writing pad")
  tab.finger_down(pad, 300.0, 200.0)
  tab.finger_move(pad, 300.0, 400.0)
  wet = shape(tab, ".pad .wet")
  tab.cancel_touch()
  expect tab.count(css(".pad .wet")) == 0 and shape(tab, ".camera .stroke") == wet

  tab.finger_down(pad, 500.0, 200.0, finger: 2)
  tab.finger_move(pad, 500.0, 400.0, finger: 2)
  tab.finger_up(finger: 2)
  tab.reload()
  [first, second] = shapes(tab, ".camera .stroke") else panic("two strokes were written")
  expect first == wet and extent(second) == [494.0, 196.0, 506.0, 404.0]
}

test "an emperor's flourishes all stay on the pad" {
  set_time_limit(120s)
  tab = open_tab("/")
  tab.click("Lady Jane")
  for _ in 0..8 { tab.click(css(".sign")) }
  tab.reload()
  (pad, ink) = (tab.bounding_box(css(".pad")), tab.bounding_box(css(".camera")))
  expect pad.x < ink.x and ink.x + ink.width < pad.x + pad.width
  expect pad.y < ink.y and ink.y + ink.height < pad.y + pad.height
  expect ink.width > 0.85 * pad.width or ink.height > 0.8 * pad.height
}

test "a stroke isn't lost if Sign is pressed a moment before the pen lifts" {
  tab = open_tab("/")
  write(tab, [(300.0, 200.0), (300.0, 400.0)])
  point(tab, 500.0, 200.0)
  tab.pointer_down()
  point(tab, 500.0, 400.0)
  tab.press("s")
  tab.pointer_up()
  expect tab.count(css(".camera .stroke")) == 2 and tab.texts(css(".standing h2")) == ["Clerk"]
}

test "whatever is pressed while the pen is down, its stroke is on the pad or one step away" {
  set_time_limit(120s)
  tab = open_tab("/")
  write(tab, [(300.0, 200.0), (300.0, 400.0)])
  point(tab, 500.0, 200.0)
  tab.pointer_down()
  point(tab, 500.0, 400.0)
  (control, way_back) = each(
    ("Sign as a Clerk", ""),
    ("Fine", ""),
    ("Broad", ""),
    ("45°", ""),
    ("All black", ""),
    ("Undo", "Redo"),
    ("Henry", "Undo"),
    ("New name", "Undo"),
  )
  tab.press_in(control, "enter")
  tab.pointer_up()
  if way_back != "" { tab.click(way_back) }
  [_, second] = shapes(tab, ".camera .stroke") else panic("two strokes were written")
  [left, top, right, bottom] = extent(second) else panic("a shape has four edges")
  expect ((left + right) / 2.0, (top + bottom) / 2.0) == (500.0, 300.0)
}

test "the mouse writes its L while a finger rests on the pad, and the finger leaves no dot" {
  tab = open_tab("/")
  tab.finger_down(role(:img, "Writing pad"), 700.0, 500.0)
  write(tab, [(300.0, 200.0), (300.0, 350.0), (400.0, 350.0)])
  tab.finger_up()
  the_l: List<List<F64>> = [[294.0, 196.0, 406.0, 354.0]]
  expect shapes(tab, ".camera .stroke").map(extent) == the_l
  if each(false, true) {
    tab.reload()
  } else {
    tab.click("Undo")
    expect tab.count(css(".camera .stroke")) == 0 and tab.is_disabled("Undo")
    tab.click("Redo")
    expect tab.is_disabled("Redo")
  }

  expect shapes(tab, ".camera .stroke").map(extent) == the_l
}

// Where the middle of each stroke is from left to right, in the order that they were written.
fn middles(tab: BrowserTab) -> List<F64> {
  shapes(tab, ".camera .stroke").map(extent).map(edges => (edges[0] + edges[2]) / 2.0)
}

test "however a finger's stroke and the mouse's overlap, only an unfinished finger mark is lost" {
  set_time_limit(120s)

  // Each goes down, moves and lifts. These are how many steps the finger is at the mouse's three.
  down = each(0..=3)
  moved = each(down..=3)
  up = each(moved..=3)
  tab = open_tab("/")
  pad = role(:img, "Writing pad")
  for step in 0..=3 {
    if step == down {
      point(tab, 300.0, 200.0)
      tab.pointer_down()
    }

    if step == moved { point(tab, 300.0, 400.0) }
    if step == up { tab.pointer_up() }
    if step == 0 { tab.finger_down(pad, 700.0, 200.0) }
    if step == 1 { tab.finger_move(pad, 700.0, 400.0) }
    if step == 2 { tab.finger_up() }
  }

  kept: List<F64> = if up == 0 {
    [300.0, 700.0]
  } else if down == 3 {
    [700.0, 300.0]
  } else {
    [300.0]
  }

  expect middles(tab) == kept
  for _ in kept { tab.click("Undo") }
  expect middles(tab).is_empty() and tab.is_disabled("Undo")
  for _ in kept { tab.click("Redo") }
  tab.reload()
  expect middles(tab) == kept
}

test "a resting finger leaves no mark when the mouse presses a button instead" {
  set_time_limit(120s)
  tab = open_tab("/")
  write(tab, [(300.0, 200.0), (300.0, 400.0)])
  tab.finger_down(role(:img, "Writing pad"), 700.0, 500.0)
  (control, way_back) =
    each(("Sign as a Clerk", "Undo"), ("Fine", "Undo"), ("Undo", "Redo"), ("New name", "Undo"))
  tab.click(control)
  tab.finger_up()
  tab.click(way_back)
  expect middles(tab) == [300.0]
}
