import test_tabs { css }
import ./helpers { open_desk, shapes, sign }
import ./inspector { attributes_in }

with test_tabs

const chosen = ".setting [aria-pressed=true]"

test "another nib redraws an unsigned name, and Undo puts back both the ink and the buttons" {
  tab = open_desk()
  tab.click("Amelia")
  broad = shapes(tab, ".camera .stroke")
  tab.click("Poster")
  tab.click("25°")
  expect tab.texts(css(chosen))[..2] == ["Poster", "25°"]
  expect shapes(tab, ".camera .stroke") != broad
  for _ in 0..2 { tab.click("Undo") }
  expect tab.texts(css(chosen))[..2] == ["Broad", "35°"]
  expect shapes(tab, ".camera .stroke") == broad
}

test "signing fixes the nib but not the ink, and a new name keeps the same nib" {
  tab = open_desk()
  tab.click("Fine")
  tab.click("Amelia")
  sign(tab)
  expect tab.is_disabled("Poster") and tab.is_disabled("45°")
  tab.click("Blue and gold")
  expect (tab.attribute(css("main"), "style") else "").contains("--flourishes: #a87b1c")
  tab.click("New name")
  expect not tab.is_disabled("Poster") and tab.texts(css(chosen))[0] == "Fine"
}

test "a download has the ink that the sheet shows at that rank, in the chosen colors" {
  tab = open_desk()
  expect tab.is_disabled("Download") and tab.is_disabled("Print the sheet")
  tab.click("Amelia")
  tab.click("Blue and gold")
  sign(tab, times: 2)
  (button, rank) = each(("Download", "notary"), ("Download Clerk", "clerk"))
  tab.click(button)
  [file] = tab.downloads() else panic("one file was downloaded")
  expect file.name == "signature-{rank}.svg"

  svg = file.text().replace("'", "\"")
  paths = attributes_in(svg, "d")
  expect paths == shapes(tab, ".as-{rank} .flourish") + shapes(tab, ".as-{rank} .stroke")
  expect svg.starts_with("<svg xmlns=\"http://www.w3.org/2000/svg\"")
  expect attributes_in(svg, "fill") == ["#a87b1c", "#1b2f6b"]
}

test "the pad, the sheet and a download all give the ink the same fine outline" {
  tab = open_desk()
  tab.click("Amelia")
  sign(tab)
  tab.click("Download")
  expect attributes_in(tab.downloads()[0].text(), "stroke-width") == ["1.3"]
  for place in [".camera", ".as-clerk"] {
    for shape in [".flourish", ".stroke:first-of-type"] {
      style = tab.attribute(css("{place} {shape}"), "style") else ""
      expect style.contains("stroke-width: 1.3;") and style.contains("stroke-linejoin: round")
    }
  }
}

test "a name can be signed after its nib is changed" {
  tab = open_desk()
  for control in ["Amelia", "Poster"] { tab.click(control) }
  sign(tab)
  expect tab.texts(css(".standing h2")) == ["Clerk"]
}

test "the ink is remembered, even if nothing is written with it" {
  tab = open_desk()
  tab.click("Walnut and green")
  tab.reload()
  expect tab.attribute("Walnut and green", "aria-pressed") == "true"
}

test "the page says why the nib can't be changed, with no need to hover" {
  tab = open_desk()
  tab.click("Amelia")
  tab.press("s")
  expect tab.has_text(css(".tools"), "fixed once a name is signed")
}

test "every tooltip is on a button, where the keyboard can reach it" {
  tab = open_desk()
  for control in ["Show the scribe's working", "Amelia", "Sign as a Clerk"] {
    tab.click(control)
    expect tab.count(css("[data-tip]")) == tab.count(css("button[data-tip]")) > 0
  }
}
