import json
import test_tabs { BrowserTab, css, open_blank_tab }
import ./hands
import ./signature { Flourish }

with test_tabs

fn open_with(saved: Str) -> BrowserTab {
  tab = open_blank_tab()
  tab.store(:local, "signature", saved)
  tab.visit("/")
  tab
}

// A level line across the whole of Amelia, whose small letters reach from 296 down to 360.
fn line_at(y: F64) -> Flourish {
  dots = hands.through([(100.0, y), (900.0, y)]).dots
  Flourish { rank: :clerk, figure: :swash, root: :apart, loose: :neither, dots }
}

fn amelia_with(flourishes: [Flourish]) -> Text {
  json.encode(Keepsake { strokes: Sample.amelia.strokes(), flourishes })
}

test "the page says so if a saved flourish is left out" {
  tab = open_with(amelia_with([line_at(450.0), line_at(330.0)]))
  expect tab.count(css(".camera .flourish")) == 1
  expect tab.count(css(".toast"), showing: "Left out 1 saved flourish") == 1
}
