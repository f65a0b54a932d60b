import sim { always }
import test_tabs { BrowserTab, css, wait }
import ./helpers { ink_in, open_desk, open_with, point, shapes, sign, write }

with test_tabs

test "a name can be borrowed, and cleared away" {
  tab = open_desk()
  expect tab.is_visible("Write a name here") and tab.is_disabled("Sign as a Clerk")
  tab.click("Amelia")
  expect tab.count(css(".camera .stroke")) == 3 and not tab.is_visible("Write a name here")
  tab.click("New name")
  expect tab.count(css(".camera .stroke")) == 0 and tab.is_disabled("New name")
}

test "each signing adds to the picture, and leaves all that was there exactly as it was" {
  set_time_limit(120s)
  tab = open_desk()
  tab.click("Henry")
  handwriting = shapes(tab, ".camera .stroke")
  for title in ["Clerk", "Notary", "Alderman", "Knight", "Baron", "Duke", "Monarch", "Emperor"] {
    before = shapes(tab, ".camera .flourish")
    expect tab.has_text(css(".sign"), title)
    sign(tab)
    after = shapes(tab, ".camera .flourish")
    expect tab.texts(css(".standing h2")) == [title]
    expect after.size > before.size and after[..before.size] == before
    expect shapes(tab, ".camera .stroke") == handwriting
  }

  expect tab.is_disabled("There is no one grander")
}

test "a sample name finds a free end at every rank" {
  set_time_limit(120s)
  tab = open_desk()
  tab.click(each("Amelia", "Henry", "Lady Jane"))
  for _ in 0..8 {
    tab.click(css(".sign"))
    expect tab.has_text(css(".added"), "Added") and not tab.has_text(css(".added"), "no free end")
  }

  expect tab.texts(css(".standing h2")) == ["Emperor"]
}

test "the pen is seen drawing, and a second press doesn't have to wait for it" {
  tab = open_desk()
  tab.click("Amelia")
  tab.click("Sign as a Clerk")
  wait(800ms)
  expect tab.count(css(".pad .quill")) == 1 and tab.is_visible("Added an underline.")
  half_drawn = shapes(tab, ".camera .flourish")[0]
  tab.click("Sign as a Notary")
  whole = shapes(tab, ".camera .flourish")[0]
  expect whole.size > half_drawn.size
  wait(3s)
  expect tab.count(css(".pad .quill")) == 0 and shapes(tab, ".camera .flourish")[0] == whole
}

test "a browser that prefers reduced motion shows a signing whole at once, with no pen" {
  tab = open_desk()
  tab.set_reduced_motion(true)
  for button in ["Amelia", "Sign as a Clerk"] { tab.click(button) }
  whole = shapes(tab, ".as-clerk .flourish")
  expect whole.size == 1 and tab.is_visible("Added an underline.")
  always(
    () => shapes(tab, ".camera .flourish") == whole and tab.count(css(".quill")) == 0,
    () => wait(3s),
  )
}

test "a name written by hand can be signed, and then can't be written on" {
  tab = open_desk()
  write(tab, [
    (300.0, 360.0), (350.0, 280.0), (380.0, 360.0), (440.0, 280.0), (470.0, 360.0), (560.0, 320.0),
  ])
  sign(tab)
  write(tab, [(300.0, 200.0), (300.0, 400.0)])
  expect tab.count(css(".camera .stroke")) == 1 and tab.count(css(".camera .flourish")) == 1
  expect tab.has_text(css(".toast"), "To write more, undo the signings or start a new name.")
}

test "signing in the middle of a stroke doesn't lose the signing when the pen lifts" {
  tab = open_desk()
  tab.click("Amelia")
  point(tab, 100.0, 100.0)
  tab.pointer_down()
  point(tab, 200.0, 120.0)
  tab.press_in(css(".sign"), "enter")
  tab.pointer_up()
  expect tab.count(css(".camera .stroke")) == 4 and tab.texts(css(".standing h2")) == ["Clerk"]
}

test "other flourishes replace only the latest signing, and Undo brings the first ones back" {
  tab = open_desk()
  tab.click("Amelia")
  expect tab.is_disabled("Try other flourishes")
  sign(tab, times: 2)
  first = shapes(tab, ".camera .flourish")
  tab.click("Try other flourishes")
  wait(3s)
  second = shapes(tab, ".camera .flourish")
  expect tab.texts(css(".standing h2")) == ["Notary"]
  expect second[0] == first[0] and second[1] != first[1]
  tab.click("Undo")
  expect shapes(tab, ".camera .flourish") == first
  tab.click("Redo")
  expect shapes(tab, ".camera .flourish") == second
}

test "a signature that's cleared or replaced by mistake can be had back" {
  tab = open_desk()
  tab.click("Amelia")
  sign(tab)
  signed = shapes(tab, ".camera .flourish")
  tab.click(each("New name", "Henry"))
  expect tab.count(css(".camera .flourish")) == 0
  tab.click("Undo")
  expect shapes(tab, ".camera .flourish") == signed
}

test "undoing while the pen is still drawing shows the earlier signing whole" {
  tab = open_desk()
  tab.click("Amelia")
  sign(tab)
  clerk = shapes(tab, ".camera .flourish")
  tab.click("Sign as a Notary")
  wait(500ms)
  tab.click("Undo")
  expect shapes(tab, ".camera .flourish") == clerk and tab.count(css(".quill")) == 0
}

test "the keys sign, undo and redo, and do nothing on a blank page" {
  tab = open_desk()
  for key in ["s", "t", "ctrl+z"] { tab.press(key) }
  expect tab.texts(css(".standing h2")) == ["A blank page"] and tab.is_disabled("Undo")
  tab.click("Henry")
  for (key, title) in [
    ("s", "Clerk"), ("t", "Clerk"), ("s", "Notary"), ("ctrl+z", "Clerk"),
    ("ctrl+shift+z", "Notary"),
  ] {
    tab.press(key)
    expect tab.texts(css(".standing h2")) == [title]
  }
}

test "a reload keeps the signature, the nib and the ink, and the signings can still be undone" {
  tab = open_desk()
  for control in ["Poster", "Henry", "All black"] { tab.click(control) }
  sign(tab, times: 3)
  tab.click("Undo")
  drawn = ink_in(tab, ".camera")
  tab.reload()
  expect ink_in(tab, ".camera") == drawn
  expect tab.attribute("All black", "aria-pressed") == "true"
  for title in ["Clerk", "As written"] {
    tab.click("Undo")
    expect tab.texts(css(".standing h2")) == [title]
  }

  expect tab.is_disabled("Undo")
}

test "saved text that can't be read leaves a blank page that still works" {
  tab = open_with(`{"strokes": [{"dots": [{"x": 1e30}]}]}`)
  expect tab.texts(css(".standing h2")) == ["A blank page"]
  tab.click("Amelia")
  sign(tab)
  expect tab.texts(css(".standing h2")) == ["Clerk"]
}

test "the page fits a phone" {
  tab = open_desk()
  tab.resize(360, 740)
  tab.click("Lady Jane")
  sign(tab)
  expect not tab.overflows_horizontally(css("html"))
}

test "nothing that's pressed at random breaks the page" {
  set_time_limit(120s)
  tab = open_desk()
  tab.run_random_steps(40)
}

test "a Redo is kept through a reload, and a pip is lit for each signing" {
  tab = open_desk()
  tab.click("Amelia")
  sign(tab, times: 2)
  for control in ["Undo", "Redo"] { tab.click(control) }
  tab.reload()
  expect tab.texts(css(".standing h2")) == ["Notary"] and tab.count(css(".pips .reached")) == 2
}

test "two tabs each keep their own signature, and a reload has the whole of the latest" {
  (first, second) = (open_desk(), open_desk())
  first.click("Amelia")
  second.click("Henry")
  for tab in [first, second, first] { sign(tab) }
  expect first.texts(css(".standing h2")) + second.texts(css(".standing h2")) == ["Notary", "Clerk"]
  drawn = ink_in(first, ".camera")
  expect shapes(second, ".camera .stroke") != shapes(first, ".camera .stroke")
  second.reload()
  expect ink_in(second, ".camera") == drawn
}

test "choosing an ink in an empty tab doesn't erase the name that another tab saved" {
  set_time_limit(120s)
  (first, second) = (open_desk(), open_desk())
  first.click("Amelia")
  sign(first)
  second.click("Blue and gold")
  first.reload()
  expect first.texts(css(".standing h2")) == ["Clerk"]
}

// These are all the controls that change an empty desk without putting a name on it.
type Fiddle = nib | slant | ink | working | undo | redo

fn fiddle_with(tab: BrowserTab, fiddle: Fiddle) {
  match fiddle {
    :nib => tab.click("Fine")
    :slant => tab.click("45°")
    :ink => tab.click(css(".setting [aria-label='Blue and gold']"))
    :working => tab.click("Show the scribe's working")
    :undo => tab.press("ctrl+z")
    :redo => tab.press("ctrl+shift+z")
  }
}

test "the saved signature outlasts whatever is done in a tab that never has a name" {
  set_time_limit(120s)
  (first, second) = (open_desk(), open_desk())
  first.click("Amelia")
  sign(first)
  drawn = ink_in(first, ".camera")
  for earlier in Fiddle.all {
    for later in Fiddle.all {
      for fiddle in [earlier, later] { fiddle_with(second, fiddle) }
    }
  }

  first.reload()
  expect ink_in(first, ".camera") == drawn
}

test "a change of ink in a tab that has an older name keeps the newer one" {
  (first, second) = (open_desk(), open_desk())
  second.click("Henry")
  first.click("Amelia")
  sign(first)
  fiddle_with(second, :ink)
  first.reload()
  expect first.texts(css(".standing h2")) == ["Clerk"]
  expect first.attribute("Blue and gold", "aria-pressed") == "true"
}

test "a name that's cleared stays cleared, and a nib that's chosen for the next is remembered" {
  tab = open_desk()
  for control in ["Amelia", "New name", "Fine"] { tab.click(control) }
  tab.reload()
  expect tab.texts(css(".standing h2")) == ["A blank page"]
  expect tab.attribute("Fine", "aria-pressed") == "true"
}
