import test_tabs { BrowserTab, css }
import ./guest
import ./hands
import ./helpers { ink_in, open_desk, pieces, press, shelve }

with test_tabs

// No two of these look alike.
fn open_with_guests(count: Size) -> BrowserTab {
  tab = open_desk()
  tab.click("Henry")
  shelve(
    tab,
    List.filled_by(count, i => guest.text_of(hands.signature_of(hands.tilted(:amelia, i)))),
  )
  tab
}

test "with no guests there's nothing to print" {
  expect open_desk().is_disabled("Print the guests")
}

test "the guests print in order, each once and as it's previewed, with nothing else on the paper" {
  set_time_limit(120s)
  tab = open_with_guests(12)
  for button in ["Move guest 11 earlier", "Remove guest 2"] { press(tab, button) }
  listed = pieces(tab)
  press(tab, "Print the guests")
  expect not tab.is_visible(css(".printout"))
  tab.set_printing(true)
  expect tab.count(css(".leaf")) == 2 and tab.count(css(".printout [role=img]")) == 11
  for i, piece in listed {
    expect ink_in(tab, ".leaf:nth-child({i / 10 + 1}) svg:nth-child({i % 10 + 1})") == piece
  }

  expect tab.texts(css("h1, h2, h3, p, button")).is_empty() and not tab.is_visible(css(".toast"))
}

test "after the guests have been printed, the sheet prints as it always did" {
  set_time_limit(120s)
  tab = open_with_guests(2)
  press(tab, "Print the guests")
  if each(false, true) { press(tab, "Print the sheet") } else { tab.press("escape") }
  tab.set_printing(true)
  expect tab.texts(css("h1, h2, h3, p")) == ["From Clerk to Emperor", "As written"]
  expect not tab.is_visible(css(".printout")) and not tab.is_visible(css(".guests"))
}

test "the guest list fits a phone" {
  set_time_limit(120s)
  tab = open_with_guests(3)
  tab.resize(320, 740)
  for button in [each("Place card", "DL"), "Open guest 1", "Remove guest 2"] { press(tab, button) }
  expect not tab.overflows_horizontally(css("html, .guests, .guest"))
}
