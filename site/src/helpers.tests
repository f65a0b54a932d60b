import json
import test_tabs { BrowserTab, css, open_blank_tab, open_tab, role, wait }
import ./keepsake { Keepsake }
import ./ranks { Rank }
import ./signature { Signature }

// Moves the pointer to a place that's given in the pad's own points.
pub fn point(tab: BrowserTab, x: F64, y: F64) { tab.point_at(role(:img, "Writing pad"), x, y) }

pub fn write(tab: BrowserTab, places: [(F64, F64)]) {
  for i, (x, y) in places {
    point(tab, x, y)
    if i == 0 { tab.pointer_down() }
  }

  tab.pointer_up()
}

// The shape of the one path that a selector finds.
pub fn shape(tab: BrowserTab, selector: Str) -> Text {
  tab.attribute(css(selector), "d") else panic("{selector} has no shape")
}

// The shapes of all the paths that are drawn side by side under a selector.
pub fn shapes(tab: BrowserTab, selector: Str) -> List<Text> {
  List.filled_by(tab.count(css(selector)), i => shape(tab, "{selector}:nth-of-type({i + 1})"))
}

// Presses the signing button, and waits for the pen to finish.
pub fn sign(tab: BrowserTab, times: Int = 1) {
  for _ in 0..times {
    tab.click(css(".sign"))
    wait(3s)
  }
}

pub fn open_desk() -> BrowserTab {
  tab = open_tab("/")
  tab.set_frame_rate(4)
  tab
}

// Opens the page in a browser that has saved this text for the pad.
pub fn open_with(saved: Str) -> BrowserTab {
  tab = open_blank_tab()
  tab.store(:local, "signature", saved)
  tab.visit("/")
  tab.set_frame_rate(4)
  tab
}

// The name that the pad has saved.
pub fn saved_name(tab: BrowserTab) -> Signature {
  json.decode<Keepsake>(tab.stored(:local, "signature") else "").signature()
}

// Borrows a sample name, signs it, and adds it to the guest list. Returns the shapes that it had.
pub fn invite(tab: BrowserTab, name: Str, signings: Int = 0) -> List<Text> {
  tab.click(name)
  sign(tab, times: signings)
  drawn = ink_in(tab, ".camera")
  press(tab, "Add to guest list")
  drawn
}

pub fn ink_in(tab: BrowserTab, selector: Str) -> List<Text> {
  shapes(tab, "{selector} .flourish") + shapes(tab, "{selector} .stroke")
}

// The shapes on each piece of the guest list, in order.
pub fn pieces(tab: BrowserTab) -> List<List<Text>> {
  List.filled_by(tab.count(css(".guest")), i => ink_in(tab, ".pieces > li:nth-child({i + 1})"))
}

pub fn captions(tab: BrowserTab) -> List<Text> { tab.texts(css(".guest h3")) }

// Saves these guests as another tab would, and waits for the page to read them.
pub fn shelve(tab: BrowserTab, texts: [Text]) {
  for i, text in texts { tab.store_file("guest/{i.zero_pad(3)}", text.bytes) }
  wait(2s)
}

pub fn reload(tab: BrowserTab) {
  tab.reload()
  wait(1s)
}

// Presses a button, and waits for the guest list to be saved and read back.
pub fn press(tab: BrowserTab, button: Str) {
  tab.click(button)
  wait(1s)
}

// Presses Sign everyone, and doesn't wait.
pub fn begin_signing_everyone(tab: BrowserTab, rank: Rank) {
  tab.type("up to", rank.title)
  tab.click("Sign everyone")
}

pub fn sign_everyone(tab: BrowserTab, rank: Rank) {
  begin_signing_everyone(tab, rank)
  wait(1s)
}
