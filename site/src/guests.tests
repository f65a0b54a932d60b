import json
import test_tabs { css, wait }
import ./hands
import ./helpers { captions, ink_in, invite, open_desk, pieces, point, press, reload, shelve }
import ./inspector { attributes_in }
import ./keepsake { Keepsake }
import ./ranks { Rank }
import ./samples { Sample }

with test_tabs

test "each name is added last and clears the pad, and a reload has the same guests" {
  set_time_limit(120s)
  tab = open_desk()
  expect tab.has_text(css(".guests"), "Nobody is invited yet")
  tab.click("C6")
  var added = List<List<Text>>()
  for (name, signings) in [("Amelia", 0), ("Henry", 2), ("Lady Jane", 8)] {
    added.push(invite(tab, name, signings: signings))
    expect tab.texts(css(".standing h2")) == ["A blank page"]
      and tab.is_disabled("Add to guest list")
    expect pieces(tab) == added
  }

  reload(tab)
  expect pieces(tab) == added and captions(tab) == ["1. As written", "2. Notary", "3. Emperor"]
  expect tab.is_visible("3 guests listed") and tab.attribute("C6", "aria-pressed") == "true"
  expect tab.texts(css(".standing h2")) == ["A blank page"]
}

test "a guest keeps the nib that wrote it, and Undo brings the name back only to the pad" {
  set_time_limit(120s)
  tab = open_desk()
  tab.click("Poster")
  poster = invite(tab, "Amelia")
  tab.click("Undo")
  expect ink_in(tab, ".camera") == poster
  tab.click("Fine")
  fine = invite(tab, "Amelia")
  expect poster != fine and pieces(tab) == [poster, fine]
}

test "a stroke that's under way goes into the list with the rest of the name" {
  set_time_limit(120s)
  tab = open_desk()
  tab.click("Amelia")
  point(tab, 100.0, 100.0)
  tab.pointer_down()
  point(tab, 200.0, 120.0)
  tab.press_in("Add to guest list", "enter")
  tab.pointer_up()
  wait(1s)
  expect tab.count(css(".guest .stroke")) == 4 and tab.count(css(".camera .stroke")) == 0
}

test "an emperor's card shows a lower rank and says so, and an envelope shows the emperor" {
  set_time_limit(120s)
  tab = open_desk()
  emperor = invite(tab, "Lady Jane", signings: 8)
  tab.click("Undo")
  shown = Rank.all.first_where(rank => pieces(tab) == [ink_in(tab, ".as-{rank.name}")])
    else panic("the card shows none of her ranks")
  expect shown != :emperor and captions(tab) == ["1. Emperor"]
  expect tab.texts(css(".remark"))
    == ["Shown as {shown.style}, since at any higher rank the small letters would be under 2 mm."]
  tab.click("C6")
  expect pieces(tab) == [emperor] and tab.count(css(".remark")) == 0
}

test "a name that's too small to read is shown unsigned, with a warning" {
  tab = open_desk()
  shelve(tab, [guest.text_of(hands.signed_as(hands.tiny(), :clerk))])
  expect tab.has_text(css(".remark.alarm"), "Too small to read")
  expect captions(tab) == ["1. Clerk"] and tab.count(css(".guest .flourish")) == 0
}

test "a piece downloads as it's shown, at its true size and in the chosen ink" {
  set_time_limit(120s)
  tab = open_desk()
  _ = invite(tab, "Amelia")
  henry = invite(tab, "Henry", signings: 1)
  (stationery, name, size): (Str, Str, List<Text>) = each(
    ("Place card", "card", ["90mm", "50mm"]),
    ("C6", "c6", ["162mm", "114mm"]),
    ("DL", "dl", ["220mm", "110mm"]),
    ("US A7", "a7", ["184mm", "133mm"]),
  )
  for control in [stationery, "Blue and gold", "Download guest 2"] { tab.click(control) }
  [file] = tab.downloads() else panic("one file was downloaded")
  svg = file.text()
  expect file.name == "guest-2-{name}.svg" and attributes_in(svg, "d") == henry
  expect attributes_in(svg, "width") + attributes_in(svg, "height") == size
  expect attributes_in(svg, "fill") == ["#a87b1c", "#1b2f6b"]
  preview = ".pieces > li:nth-child(2) .piece > svg"
  expect tab.attribute(css(preview), "viewBox") == attributes_in(svg, "viewBox")[0]
  expect tab.attribute(css("{preview} > g"), "transform") == attributes_in(svg, "transform")[0]
}

test "two tabs share the list, and each guest is in it once" {
  set_time_limit(120s)
  (first, second) = (open_desk(), open_desk())
  both = [invite(first, "Amelia"), invite(second, "Henry")]
  first.click("DL")
  for tab in [first, second] {
    expect pieces(tab) == both and tab.attribute("DL", "aria-pressed") == "true"
    reload(tab)
    expect pieces(tab) == both
  }
}

test "a guest who can't be saved stays on the pad, and the page says so" {
  set_time_limit(120s)
  tab = open_desk()
  amelia = invite(tab, "Amelia")
  tab.set_storage_full(true)
  jane = invite(tab, "Lady Jane")
  expect tab.count(css(".toast"), showing: "This guest couldn't be saved") == 1
  expect ink_in(tab, ".camera") == jane and pieces(tab) == [amelia]

  // She isn't slipped in with a later save, and can be added once there's room.
  tab.set_storage_full(false)
  henry = invite(tab, "Henry")
  expect invite(tab, "Lady Jane") == jane
  reload(tab)
  expect pieces(tab) == [amelia, henry, jane]
}

test "a saved guest has to pass the rules, and one who can't be read doesn't spoil the rest" {
  strike = hands.line_at(330.0)
  tab = open_desk()
  struck = json.encode(Keepsake { strokes: Sample.amelia.strokes(), flourishes: [strike] })
  shelve(tab, [each(`{"strokes": 7}`, `{}`), struck])
  expect captions(tab) == ["1. Guest", "2. As written"] and tab.count(css(".guest .flourish")) == 0
  expect tab.is_visible("This guest couldn't be read, and won't be printed.")
  expect tab.texts(css(".remark")) == ["Left out 1 saved flourish that broke a rule."]
}

test "an order that can't be read loses no guest" {
  set_time_limit(120s)
  tab = open_desk()
  both = [invite(tab, "Henry"), invite(tab, "Amelia")]
  tab.store(:local, "guest order", each("[", `{"ids": ["x", "x"]}`))
  reload(tab)
  expect pieces(tab) == both
}

test "a guest can be moved, and a removed one comes back to its place" {
  set_time_limit(120s)
  tab = open_desk()
  tab.click("C6")
  (amelia, henry) = (invite(tab, "Amelia"), invite(tab, "Henry", signings: 2))
  jane = invite(tab, "Lady Jane", signings: 8)
  expect tab.is_disabled("Move guest 1 earlier") and tab.is_disabled("Move guest 3 later")
  press(tab, "Move guest 3 earlier")
  press(tab, "Remove guest 1")
  expect pieces(tab) == [jane, henry] and tab.has_text(css(".toast"), "Removed guest 1.")
  press(tab, each("Take it back", "Take back the removal"))
  expect pieces(tab) == [amelia, jane, henry] and tab.count(css(".toast")) == 0
  expect not tab.is_visible("Take back the removal")
  reload(tab)
  expect captions(tab) == ["1. As written", "2. Emperor", "3. Notary"]
  press(tab, "Move guest 1 later")
  press(tab, "Move guest 2 later")
  expect pieces(tab) == [jane, henry, amelia]
  expect invite(tab, "Henry") == pieces(tab)[3]
}

test "a guest can be taken to another place by its handle" {
  set_time_limit(120s)
  tab = open_desk()
  added = Sample.all.map(sample => invite(tab, sample.title))
  tab.press_in(css(".pieces > li:nth-child(1) > button"), "space")
  for key in ["right", "right", "space"] { tab.press(key) }
  reload(tab)
  expect pieces(tab) == [added[1], added[2], added[0]]
}

test "every removal can be taken back, long afterward and whatever another tab has done" {
  set_time_limit(120s)
  (first, second) = (open_desk(), open_desk())
  added = Sample.all.map(sample => invite(first, sample.title))
  press(first, "Remove guest 3")
  press(first, "Remove guest 1")
  expect pieces(second) == [added[1]]
  second.click("Fine")
  fourth = invite(second, "Amelia")
  wait(1m)
  for _ in 0..2 { press(first, "Take back the removal") }
  for tab in [first, second] { expect pieces(tab) == added + [fourth] }
}

test "a removal that can't be taken back for want of room can be once there is some" {
  tab = open_desk()
  amelia = invite(tab, "Amelia")
  press(tab, "Remove guest 1")
  tab.set_storage_full(true)
  press(tab, "Take back the removal")
  expect pieces(tab).is_empty() and tab.has_text(css(".toast"), "couldn't be saved again")
  tab.set_storage_full(false)
  press(tab, "Take back the removal")
  expect pieces(tab) == [amelia]
}
