import test_tabs { css, wait }
import ./helpers { open_desk, shapes, sign }

with test_tabs

test "until something is written, the sheet shows a specimen at every rank" {
  tab = open_desk()
  wait(3s)
  expect tab.is_visible("This is a specimen. Your own name will take its place.")
  expect tab.texts(css(".entry.reached h3")) == [
    "As written", "Clerk", "Notary", "Alderman", "Knight", "Baron", "Duke", "Monarch", "Emperor",
  ]
  tab.click("Henry")
  expect not tab.has_text(css(".sheet"), "specimen")
  expect tab.texts(css(".entry.reached h3")) == ["As written"] and tab.count(css(".vacancy")) == 8
}

test "each entry shows just what was on the pad at that rank" {
  tab = open_desk()
  tab.click("Lady Jane")
  var seen = List<(Str, List<Text>)>()
  for name in ["plain", "clerk", "notary", "alderman"] {
    if name != "plain" { sign(tab) }
    seen.push((name, shapes(tab, ".camera .flourish")))
  }

  for (name, flourishes) in seen {
    expect shapes(tab, ".as-{name} .flourish") == flourishes
    expect shapes(tab, ".as-{name} .stroke") == shapes(tab, ".camera .stroke")
  }

  expect tab.count(css(".vacancy")) == 5
}
