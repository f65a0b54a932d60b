import test_tabs { BrowserTab, css }
import ./helpers { open_desk, sign, write }

with test_tabs

fn numbers(tab: BrowserTab, selector: Str, name: Str) -> List<F64> {
  text = tab.attribute(css(selector), name) else panic("{selector} has no {name}")
  text.replace(",", " ").words().list().filter_map(word => word.to_float())
}

test "the working marks the line that Amelia stands on, and the three free ends" {
  tab = open_desk()
  tab.click("Amelia")
  expect tab.count(css(".markings")) == 0
  tab.click("Show the scribe's working")
  expect tab.texts(css(".legend li")) == ["Main body", "Baseline", "3 free ends"]
  [right, y1, left, y2] =
    numbers(tab, ".markings .baseline", "points") else panic("it has two ends")
  expect left.is_near(245.0, 10.0)
    and right.is_near(777.0, 10.0)
    and y1.is_near(360.0, 4.0)
    and y1 == y2
  across =
    List.filled_by(3, i => numbers(tab, ".markings circle:nth-of-type({i + 1})", "cx")[0].round())
  expect across == [193.0, 791.0, 371.0]
}

test "a body with notches still has one baseline, and the ends in the notches are free" {
  tab = open_desk()
  for x in [400.0, 450.0, 500.0] { write(tab, [(x, 250.0), (x, 350.0)]) }
  tab.click("Show the scribe's working")
  expect tab.texts(css(".legend li")) == ["Main body", "Baseline", "4 free ends"]
  expect tab.count(css(".markings .body")) == 3 and tab.count(css(".markings .baseline")) == 1
}

test "rejected drafts are drawn and counted, until the signing is undone" {
  set_time_limit(120s)
  tab = open_desk()
  for control in ["Show the scribe's working", "25°", "Amelia"] { tab.click(control) }

  // With so flat a nib, a tall crown crosses thick with thick.
  sign(tab, times: 7)
  expect tab.has_text(css(".legend"), "rejected for crossing thick with thick")
  counted = tab.texts(css(".legend .rejected")).sum(line => line.cut(' ').0.to_int() else 0)
  expect tab.count(css(".markings .rejected")) == min(counted, 4)
  tab.click("Undo")
  expect tab.count(css(".rejected")) == 0
}
