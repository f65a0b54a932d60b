import test_tabs { css, wait }
import ./guest
import ./hands
import ./helpers { ink_in, open_desk, open_with, pieces, press, reload, saved_name, shapes, sign }
import ./inspector { attributes_in }
import ./outline
import ./ranks { Rank }
import ./samples { Sample }
import ./signature { Signature }

with test_tabs

const chosen = ".setting [aria-pressed=true]"

test "another nib redraws an unsigned name, and Undo puts back both the ink and the buttons" {
  tab = open_desk()
  tab.click("Amelia")
  broad = shapes(tab, ".camera .stroke")
  tab.click("Poster")
  tab.click("25°")
  expect tab.texts(css(chosen))[..2] == ["Poster", "25°"]
  expect shapes(tab, ".camera .stroke") != broad
  for _ in 0..2 { tab.click("Undo") }
  expect tab.texts(css(chosen))[..2] == ["Broad", "35°"]
  expect shapes(tab, ".camera .stroke") == broad
}

test "a signed name's ink can be changed, and a new name keeps the same nib" {
  tab = open_desk()
  tab.click("Fine")
  tab.click("Amelia")
  sign(tab)
  tab.click("Blue and gold")
  expect (tab.attribute(css("main"), "style") else "").contains("--flourishes: #a87b1c")
  tab.click("New name")
  expect not tab.is_disabled("Poster") and tab.texts(css(chosen))[0] == "Fine"
}

test "a download has the ink that the sheet shows at that rank, in the chosen colors" {
  tab = open_desk()
  expect tab.is_disabled("Download") and tab.is_disabled("Print the sheet")
  tab.click("Amelia")
  tab.click("Blue and gold")
  sign(tab, times: 2)
  (button, rank) = each(("Download", "notary"), ("Download Clerk", "clerk"))
  tab.click(button)
  [file] = tab.downloads() else panic("one file was downloaded")
  expect file.name == "signature-{rank}.svg"

  svg = file.text().replace("'", "\"")
  paths = attributes_in(svg, "d")
  expect paths == ink_in(tab, ".as-{rank}")
  expect svg.starts_with("<svg xmlns=\"http://www.w3.org/2000/svg\"")
  expect attributes_in(svg, "fill") == ["#a87b1c", "#1b2f6b"]
}

test "the pad, the sheet and a download all give the ink the same fine outline" {
  tab = open_desk()
  tab.click("Amelia")
  sign(tab)
  tab.click("Download")
  expect attributes_in(tab.downloads()[0].text(), "stroke-width") == ["1.3"]
  for place in [".camera", ".as-clerk"] {
    for shape in [".flourish", ".stroke:first-of-type"] {
      style = tab.attribute(css("{place} {shape}"), "style") else ""
      expect style.contains("stroke-width: 1.3;") and style.contains("stroke-linejoin: round")
    }
  }
}

test "a name can be signed after its nib is changed" {
  tab = open_desk()
  for control in ["Amelia", "Poster"] { tab.click(control) }
  sign(tab)
  expect tab.texts(css(".standing h2")) == ["Clerk"]
}

test "the ink is remembered, even if nothing is written with it" {
  tab = open_desk()
  tab.click("Walnut and green")
  tab.reload()
  expect tab.attribute("Walnut and green", "aria-pressed") == "true"
}

// The shapes that a name's own paths have in this cut of nib.
fn drawn_with(cut: Cut, name: Signature, rank: Rank) -> List<Text> {
  name.flourishes_at(rank).map(it => outline.of_flourish(it, cut.nib(), it.dots.size))
    + name.strokes.map(it => outline.of_stroke(it.dots, cut.nib()))
}

test "Fine redraws a knight along the same paths, on the pad, the sheet and in a download" {
  set_time_limit(120s)
  tab = open_desk()
  tab.click("Amelia")
  sign(tab, times: 4)
  expect tab.count(css(".setting button")) == tab.count(css(".setting button:enabled")) > 0
  (knight, fine) = (saved_name(tab), Cut { breadth: :fine })
  for control in ["Fine", "Download"] { tab.click(control) }
  expect tab.texts(css(".standing h2")) == ["Knight"] and tab.count(css(".toast")) == 0
  expect tab.texts(css(chosen))[..2] == ["Fine", "35°"]
  expect ink_in(tab, ".camera") == drawn_with(fine, knight, :knight)
  expect attributes_in(tab.downloads()[0].text(), "d") == drawn_with(fine, knight, :knight)
  for rank in Rank.all[..5] {
    expect ink_in(tab, ".as-{rank.name}") == drawn_with(fine, knight, rank)
  }
}

test "a change of nib is one step for Undo and Redo, and the nib that's chosen is no step" {
  set_time_limit(120s)
  tab = open_desk()
  tab.click("Amelia")
  sign(tab, times: 4)
  broad = ink_in(tab, ".camera")
  tab.click("Fine")
  fine = ink_in(tab, ".camera")
  for control in ["Undo", "Broad"] { tab.click(control) }
  expect ink_in(tab, ".camera") == broad and broad != fine
  tab.click("Redo")
  expect ink_in(tab, ".camera") == fine
  for control in ["Fine", "35°", "Undo"] { tab.click(control) }
  expect ink_in(tab, ".camera") == broad and tab.texts(css(chosen))[..2] == ["Broad", "35°"]
}

test "the nib that's chosen doesn't interrupt a signing, and another shows it whole" {
  tab = open_desk()
  for control in ["Amelia", "Sign as a Clerk"] { tab.click(control) }
  wait(800ms)
  clerk = saved_name(tab)
  tab.click("Broad")
  expect tab.count(css(".quill")) == 1
  tab.click("Fine")
  expect ink_in(tab, ".camera") == drawn_with(Cut { breadth: :fine }, clerk, :clerk)
}

test "an emperor who's changed to Fine is the same after a reload, with nothing left out" {
  set_time_limit(120s)
  tab = open_desk()
  tab.click("Henry")
  sign(tab, times: 8)
  tab.click("Fine")
  fine = ink_in(tab, ".camera")
  expect fine == drawn_with(Cut { breadth: :fine }, saved_name(tab), :emperor)
  reload(tab)
  expect ink_in(tab, ".camera") == fine and tab.count(css(".toast")) == 0
  expect tab.texts(css(".standing h2")) == ["Emperor"]
}

test "a clerk who's changed to 25° keeps her flourishes, and is signed on at 25°" {
  set_time_limit(120s)
  tab = open_desk()
  tab.click("Lady Jane")
  sign(tab)
  (clerk, flat) = (saved_name(tab), Cut { slant: :flat })
  tab.click("25°")
  expect tab.texts(css(".standing h2")) == ["Clerk"]
  expect ink_in(tab, ".camera") == drawn_with(flat, clerk, :clerk)
  sign(tab)
  notary = saved_name(tab)
  expect tab.texts(css(".standing h2")) == ["Notary"]
  expect ink_in(tab, ".camera") == drawn_with(flat, notary, :notary)
  expect notary.flourishes_at(:clerk) == clerk.flourishes
}

test "the page says when it bends a flourish, and shows the same after a reload and in the list" {
  set_time_limit(120s)
  emperor = hands.signed_as(Sample.henry.strokes(), :emperor)
  tab = open_with(guest.text_of(emperor))
  for control in ["C6", "25°"] { tab.click(control) }
  expect tab.has_text(css(".toast"), "Bent 1 flourish a little, to keep to the rules")
  expect saved_name(tab).flourishes.count(it => not emperor.flourishes.has(it)) == 1
  flat = ink_in(tab, ".camera")
  tab.click("Undo")
  expect saved_name(tab) == emperor
  tab.click("Redo")
  reload(tab)
  expect ink_in(tab, ".camera") == flat and tab.count(css(".toast")) == 0
  press(tab, "Add to guest list")
  expect pieces(tab) == [flat] and tab.count(css(".remark")) == 0
}

test "a nib that can't draw a flourish changes nothing, and the page says which" {
  tab = open_with(guest.text_of(hands.hemmed_in()))
  for control in ["Fine", "Undo"] { tab.click(control) }
  broad = ink_in(tab, ".camera")
  tab.click("45°")
  expect tab.has_text(
    css(".toast"),
    "The nib is unchanged, since Broad at 45° can't draw the Notary's swash without crossing thick with thick.",
  )
  expect ink_in(tab, ".camera") == broad and tab.texts(css(chosen))[..2] == ["Broad", "35°"]
  expect saved_name(tab) == hands.hemmed_in() and not tab.is_disabled("Redo")
}

test "every tooltip is on a button, where the keyboard can reach it" {
  tab = open_desk()
  for control in ["Show the scribe's working", "Amelia", "Sign as a Clerk"] {
    tab.click(control)
    expect tab.count(css("[data-tip]")) == tab.count(css("button[data-tip]")) > 0
  }
}
