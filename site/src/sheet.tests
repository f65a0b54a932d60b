import test_tabs { css, wait }
import ./helpers { open_desk, shapes, sign }

with test_tabs

test "until something is written, the sheet shows a specimen at every rank" {
  set_time_limit(120s)
  tab = open_desk()
  wait(3s)
  expect tab.is_visible("This is a specimen. Your own name will take its place.")
  expect tab.texts(css(".entry.reached h3")) == [
    "As written", "Clerk", "Notary", "Alderman", "Knight", "Baron", "Duke", "Monarch", "Emperor",
  ]
  tab.click("Henry")
  expect not tab.has_text(css(".sheet"), "specimen")
  expect tab.texts(css(".entry.reached h3")) == ["As written"] and tab.count(css(".vacancy")) == 8
}

test "each entry shows just what was on the pad at that rank" {
  tab = open_desk()
  tab.click("Lady Jane")
  var seen = List<(Str, List<Text>)>()
  for name in ["plain", "clerk", "notary", "alderman"] {
    if name != "plain" { sign(tab) }
    seen.push((name, shapes(tab, ".camera .flourish")))
  }

  for (name, flourishes) in seen {
    expect shapes(tab, ".as-{name} .flourish") == flourishes
    expect shapes(tab, ".as-{name} .stroke") == shapes(tab, ".camera .stroke")
  }

  expect tab.count(css(".vacancy")) == 5
}

test "on paper there's only the sheet, with the ranks that were signed and no controls" {
  tab = open_desk()
  tab.click("Henry")
  tab.click("Sign as a Clerk")
  wait(3s)
  clerk = shapes(tab, ".camera .flourish")

  // The pen has hardly begun the notary's flourishes, but they're printed whole.
  tab.click("Sign as a Notary")
  tab.click("Print the sheet")
  tab.set_printing(true)
  expect tab.texts(css("h1, h2, h3, p"))
    == ["From Clerk to Emperor", "As written", "Clerk", "Notary"]
  expect tab.texts(css("button")).is_empty() and not tab.is_visible(css(".pad"))
  expect tab.is_visible(css(".as-notary > svg")) and not tab.overflows_horizontally(css("html"))
  printed = shapes(tab, ".as-notary .flourish")

  tab.set_printing(false)
  wait(3s)
  expect printed == shapes(tab, ".camera .flourish") and printed[..clerk.size] == clerk
  expect tab.is_visible(css(".pad")) and tab.is_visible("Download Clerk")
}
