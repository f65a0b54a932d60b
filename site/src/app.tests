import test_tabs { css, wait }
import ./helpers { open_desk, point, shapes, sign, write }

with test_tabs

test "a name can be borrowed, and cleared away" {
  tab = open_desk()
  expect tab.is_visible("Write a name here") and tab.is_disabled("Sign as a Clerk")
  tab.click("Amelia")
  expect tab.count(css(".camera .stroke")) == 3 and not tab.is_visible("Write a name here")
  tab.click("New name")
  expect tab.count(css(".camera .stroke")) == 0 and tab.is_disabled("New name")
}

test "each signing adds to the picture, and leaves all that was there exactly as it was" {
  set_time_limit(120s)
  tab = open_desk()
  tab.click("Henry")
  handwriting = shapes(tab, ".camera .stroke")
  for title in ["Clerk", "Notary", "Alderman", "Knight", "Baron", "Duke", "Monarch", "Emperor"] {
    before = shapes(tab, ".camera .flourish")
    expect tab.has_text(css(".sign"), title)
    sign(tab)
    after = shapes(tab, ".camera .flourish")
    expect tab.texts(css(".standing h2")) == [title]
    expect after.size > before.size and after[..before.size] == before
    expect shapes(tab, ".camera .stroke") == handwriting
  }

  expect tab.is_disabled("There is no one grander")
}

test "the pen is seen drawing, and a second press doesn't have to wait for it" {
  tab = open_desk()
  tab.click("Amelia")
  tab.click("Sign as a Clerk")
  wait(800ms)
  expect tab.count(css(".pad .quill")) == 1 and tab.is_visible("Added an underline.")
  half_drawn = shapes(tab, ".camera .flourish")[0]
  tab.click("Sign as a Notary")
  whole = shapes(tab, ".camera .flourish")[0]
  expect whole.size > half_drawn.size
  wait(3s)
  expect tab.count(css(".pad .quill")) == 0 and shapes(tab, ".camera .flourish")[0] == whole
}

test "a name written by hand can be signed, and then can't be written on" {
  tab = open_desk()
  write(tab, [
    (300.0, 360.0), (350.0, 280.0), (380.0, 360.0), (440.0, 280.0), (470.0, 360.0), (560.0, 320.0),
  ])
  sign(tab)
  write(tab, [(300.0, 200.0), (300.0, 400.0)])
  expect tab.count(css(".camera .stroke")) == 1 and tab.count(css(".camera .flourish")) == 1
  expect tab.has_text(css(".toast"), "A name that has been signed can't be written on.")
}

test "signing in the middle of a stroke doesn't lose the signing when the pen lifts" {
  tab = open_desk()
  tab.click("Amelia")
  point(tab, 100.0, 100.0)
  tab.pointer_down()
  point(tab, 200.0, 120.0)
  tab.press_in(css(".sign"), "enter")
  tab.pointer_up()
  expect tab.count(css(".camera .stroke")) == 3 and tab.texts(css(".standing h2")) == ["Clerk"]
}
