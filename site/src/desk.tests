import json
import test_tabs { css, wait }
import ./alphabet
import ./hands { line_at }
import ./helpers { open_with, saved_name, shapes }
import ./inspector
import ./outline
import ./signature { Flourish }

with test_tabs

fn amelia_with(flourishes: [Flourish]) -> Text {
  json.encode(Keepsake { strokes: Sample.amelia.strokes(), flourishes })
}

test "the page says so if a saved flourish is left out" {
  tab = open_with(amelia_with([line_at(450.0), line_at(330.0)]))
  expect tab.count(css(".camera .flourish")) == 1
  expect tab.count(css(".toast"), showing: "Left out 1 saved flourish") == 1
}

test "every saved flourish is either drawn or owned up to, for as long as it takes to notice" {
  good = line_at(450.0)
  (flourishes, notices): (List<Flourish>, List<Text>) = each(
    ([], []),
    ([good, line_at(500.0)], []),
    ([line_at(330.0), good, line_at(320.0)], ["2 saved flourishes"]),
    ([good, good], ["1 saved flourish"]),
    ([Flourish { ..good, rank: :duke }, line_at(500.0)], ["1 saved flourish"]),
  )
  tab = open_with(amelia_with(flourishes))
  wait(1m)
  expect tab.count(css(".toast")) == notices.size
  for notice in notices { expect tab.has_text(css(".toast"), "Left out {notice} that") }
}

test "a notice isn't printed on the sheet" {
  tab = open_with(amelia_with([line_at(330.0)]))
  expect tab.is_visible(css(".toast"))
  tab.set_printing(true)
  expect not tab.is_visible(css(".toast"))
}

test "the page says so if it can't read what was saved at all" {
  tab = open_with(`{"strokes": 7}`)
  expect tab.count(css(".toast"), showing: "The saved signature couldn't be read.") == 1
}

test "an emperor that an earlier version saved comes back with every stroke and flourish" {
  saved = hands.old_save()
  before = json.decode<Keepsake>(saved)
  tab = open_with(saved)
  expect before.flourishes.size == 19 and tab.count(css(".toast")) == 0
  expect tab.texts(css(".standing h2")) == ["Emperor"]
  nib = before.cut.nib()
  expect shapes(tab, ".camera .stroke") == before.strokes.map(it => outline.of_stroke(it.dots, nib))
  expect shapes(tab, ".camera .flourish")
    == before.flourishes.map(it => outline.of_flourish(it, nib, it.dots.size))
}

test "a lone O becomes a clerk, and the page says that it found no free end while that's so" {
  tab = open_with(json.encode(Keepsake { strokes: alphabet.plain.print("O").strokes }))
  said: List<Text> = ["Added an underline, but found no free end."]
  tab.click("Sign as a Clerk")
  expect tab.texts(css(".standing h2")) == ["Clerk"] and tab.texts(css(".added")) == said
  tab.click("Try other flourishes")
  expect tab.texts(css(".added")) == said
  tab.click("Sign as a Notary")
  expect not tab.has_text(css(".added"), "no free end")
  tab.click("Undo")
  expect tab.texts(css(".added")) == said
  tab.reload()
  expect tab.texts(css(".added")) == said
}

test "a printed Anna in All black never grows a tail, however often her flourishes are tried" {
  set_time_limit(120s)
  var strokes = alphabet.plain.print("Anna").strokes

  // If the A is begun at its top, then the foot of the last a is the handiest end.
  if each(false, true) {
    legs = copy strokes[0].dots
    strokes[0].dots = legs[1..legs.size / 2].reversed() + legs
  }

  tab = open_with(json.encode(Keepsake { strokes, inkwell: :black }))
  for press in 0..=10 {
    tab.click(if press == 0 { "Sign as a Clerk" } else { "Try other flourishes" })
    signed = saved_name(tab)
    expect not inspector.extensions(hands.signature_of(strokes), signed).is_empty()
    expect inspector.tails(signed, alphabet.plain.size) == 0
  }
}
