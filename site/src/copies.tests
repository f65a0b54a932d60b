import json
import random
import sim { always }
import test_tabs { BrowserTab, css, wait }
import ./hands
import ./helpers {
  captions, ink_in, invite, open_desk, open_with, pieces, press, reload, shelve, sign,
  sign_everyone, write,
}
import ./inspector { attributes_in }
import ./keepsake { Keepsake }
import ./samples { Sample }

with test_tabs

test "an opened guest is unchanged until Keep changes replaces it, in its place" {
  set_time_limit(120s)
  tab = open_desk()
  tab.click("C6")
  added = [invite(tab, "Amelia"), invite(tab, "Henry", signings: 4), invite(tab, "Lady Jane")]
  expect not tab.is_visible("Keep changes")
  press(tab, "Open guest 2")
  expect ink_in(tab, ".camera") == added[1] and tab.is_visible("This is a copy of guest 2.")
  sign(tab)
  baron = ink_in(tab, ".camera")
  if each(false, true) { reload(tab) }
  expect pieces(tab) == added and captions(tab)[1] == "2. Knight"
  press(tab, "Keep changes")
  expect pieces(tab) == [added[0], baron, added[2]] and captions(tab)[1] == "2. Baron"
  expect tab.is_visible("This is a copy of guest 2.")
  for button in ["Open guest 2", "New name"] { press(tab, button) }
  expect not tab.is_visible("Keep changes")
  reload(tab)
  expect pieces(tab) == [added[0], baron, added[2]]
}

test "an opened guest gets another nib in the list only at Keep changes" {
  set_time_limit(120s)
  tab = open_desk()
  added = [invite(tab, "Amelia", signings: 1), invite(tab, "Henry", signings: 2)]
  for button in ["Open guest 1", "Poster"] { press(tab, button) }
  poster = ink_in(tab, ".camera")
  expect poster != added[0] and pieces(tab) == added
  for button in ["Keep changes", "Download guest 1"] { press(tab, button) }
  expect pieces(tab) == [poster, added[1]] and captions(tab) == ["1. Clerk", "2. Notary"]
  expect attributes_in(tab.downloads()[0].text(), "d") == poster
  for button in ["New name", "Fine", "Open guest 1"] { press(tab, button) }
  expect tab.attribute("Poster", "aria-pressed") == "true"
}

test "an opened guest's signings can be undone, and under them is the name that was on the pad" {
  set_time_limit(120s)
  tab = open_desk()
  tab.click("Poster")
  _ = invite(tab, "Henry", signings: 2)
  for control in ["Fine", "Amelia"] { tab.click(control) }
  amelia = ink_in(tab, ".camera")
  press(tab, "Open guest 1")
  for title in ["Clerk", "As written"] {
    tab.click("Undo")
    expect tab.texts(css(".standing h2")) == [title] and tab.is_visible("Keep changes")
  }

  expect tab.attribute("Poster", "aria-pressed") == "true"
  tab.click("Undo")
  expect ink_in(tab, ".camera") == amelia and not tab.is_visible("Keep changes")
}

test "Keep changes follows the name on the pad, wherever its guest has been moved" {
  set_time_limit(120s)
  tab = open_desk()
  (_, henry) = (invite(tab, "Amelia"), invite(tab, "Henry"))
  for button in ["Open guest 1", "Fine", "Open guest 2", "Lady Jane"] { press(tab, button) }
  expect not tab.is_visible("Keep changes")
  for button in ["Undo", "Undo", "Move guest 1 later", "Keep changes"] { press(tab, button) }
  expect tab.attribute("Fine", "aria-pressed") == "true"
  expect pieces(tab) == [henry, ink_in(tab, ".camera")]
}

test "a tab is told if another changes the guest that it has open, and can't keep a removed one" {
  set_time_limit(120s)
  (first, second) = (open_desk(), open_desk())
  henry = invite(first, "Henry")
  press(first, "Open guest 1")
  for button in ["Open guest 1", "Sign as a Clerk", "Keep changes"] { press(second, button) }
  expect first.has_text(css(".guest-bar"), "who has changed since")
    and captions(first) == ["1. Clerk"]
  press(second, "Remove guest 1")
  expect first.has_text(css(".guest-bar"), "no longer listed")
    and not first.is_visible("Keep changes")
  press(first, "Add to guest list")
  expect pieces(second) == [henry]
}

test "changes that can't be saved stay on the pad, and the guest stays as it was" {
  tab = open_desk()
  henry = invite(tab, "Henry")
  for button in ["Open guest 1", "Sign as a Clerk"] { press(tab, button) }
  tab.set_storage_full(true)
  press(tab, "Keep changes")
  expect tab.has_text(css(".toast"), "The changes couldn't be saved")
  expect pieces(tab) == [henry] and tab.texts(css(".standing h2")) == ["Clerk"]
}

fn warns(tab: BrowserTab) -> Bool {
  expect tab.is_visible("Keep changes")
  tab.texts(css(".guest-bar p")) != ["This is a copy of guest 1."]
}

test "a guest who's unsigned, written on and kept has no warning, and the copy outlasts a removal" {
  set_time_limit(120s)
  tab = open_desk()
  _ = invite(tab, "Henry", signings: 2)
  for button in ["Open guest 1", "Undo", "Undo"] { press(tab, button) }
  write(tab, [(800.0, 260.0), (800.0, 340.0)])
  press(tab, "Keep changes")
  reload(tab)
  expect captions(tab) == ["1. As written"] and tab.count(css(".guest .stroke")) == 4
  expect not warns(tab)

  press(tab, "Remove guest 1")
  expect tab.texts(css(".guest-bar p")) == ["This is a copy of a guest who's no longer listed."]
  expect not tab.is_visible("Keep changes")
  press(tab, "Take back the removal")
  expect not warns(tab)
}

test "the warning that a guest has changed outlasts a reload, and shows in a second tab" {
  set_time_limit(120s)
  tab = open_desk()
  henry = invite(tab, "Henry")
  press(tab, "Open guest 1")
  reload(tab)
  expect not warns(tab)
  sign_everyone(tab, :duke)
  expect captions(tab) == ["1. Duke"]
  expect tab.texts(css(".guest-bar p"))
    == ["This is a copy of guest 1, who has changed since. Keep changes would replace that."]
  reload(tab)
  second = open_desk()
  wait(1s)
  expect warns(tab) and warns(second)
  press(tab, "Keep changes")
  expect pieces(tab) == [henry] and captions(tab) == ["1. As written"] and not warns(tab)
  reload(tab)
  expect not warns(tab)
}

test "the warning comes back with the old copy at Undo, and goes at Redo" {
  set_time_limit(120s)
  tab = open_desk()
  _ = invite(tab, "Henry")
  for button in ["Open guest 1", "Poster"] { press(tab, button) }
  sign_everyone(tab, :duke)
  expect captions(tab) == ["1. Duke"]
  press(tab, "Open guest 1")
  for _ in 0..7 {
    expect not warns(tab)
    tab.click("Undo")
  }

  expect tab.attribute("Poster", "aria-pressed") == "true" and warns(tab)
  for _ in 0..7 {
    tab.click("Redo")
    expect not warns(tab)
  }
}

test "a pad that was saved with nothing but its guest's id warns, until its changes are kept" {
  tab = open_with(json.encode(Keepsake { strokes: Sample.henry.strokes(), guest: "000" }))
  shelve(tab, [guest.text_of(hands.signature_of(Sample.henry.strokes()))])
  reload(tab)
  expect warns(tab)
  press(tab, "Keep changes")
  expect not warns(tab)
  reload(tab)
  expect not warns(tab)
}

test "no warning shows even for a moment as changes are kept, or when the guest is kept as it was" {
  set_time_limit(120s)
  (first, second) = (open_desk(), open_desk())
  _ = invite(first, "Henry")
  for tab in [first, second] { press(tab, "Open guest 1") }
  always(
    () => not first.has_text(css(".guest-bar"), "has changed"),
    () => {
      for button in ["Keep changes", "Remove guest 1", "Take back the removal"] {
        press(second, button)
      }

      for button in ["Poster", "Keep changes", "Undo"] { press(first, button) }
    },
  )

  expect not warns(first) and warns(second)
}

test "Keep changes leaves the saved pad to a tab whose name was changed later" {
  set_time_limit(120s)
  (first, second) = (open_desk(), open_desk())
  _ = invite(first, "Henry")
  for button in ["Open guest 1", "Poster"] { press(first, button) }
  for button in ["Open guest 1", "Fine"] { press(second, button) }
  press(first, "Keep changes")
  reload(first)
  expect first.attribute("Fine", "aria-pressed") == "true" and warns(first)
}

// The rest is a plain model of when the pad should warn.
type Step = open | change_nib | undo | redo | keep | reload | sign_everyone

// `copies` has the number of the copy that's on the pad, for each state that Undo or Redo can
// reach.
data Desk { tab: BrowserTab, copies: List<Int> = [], present: Int = -1 }

fn Desk.record(edit self, number: Int, states: Int) {
  @copies = @copies[..@present + 1] + List.filled(states, number)
  @present = @copies.size - 1
}

fn Desk.ink(self) -> List<Text> { ink_in(@tab, ".camera") }

fn Desk.signings(self) -> Int { @tab.count(css(".pips .reached")) }

// `changes` counts the guest's changes, and `seen` has that count as each copy was opened or last
// kept. The browser has saved a pad with this ink, whose copy had seen `saved_seen`.
data Model {
  changes: Int = 0,
  seen: List<Int> = [],
  saved_ink: List<Text> = [],
  saved_seen: Int = 0,
}

fn Model.new_copy(edit self, seen: Int) -> Int {
  @seen.push(seen)
  @seen.size - 1
}

fn Model.is_stale(self, desk: Desk) -> Bool { @seen[desk.copies[desk.present]] != @changes }

fn Model.save(edit self, desk: Desk) {
  @saved_ink = desk.ink()
  @saved_seen = @seen[desk.copies[desk.present]]
}

fn Model.follow(edit self, edit desk: Desk, step: Step) {
  (tab, file) = (desk.tab, guest_file(desk.tab))
  match step {
    :open => {
      // If the pad has the handwriting of an unchanged guest already, that's still the same copy.
      handwriting = if desk.present >= 0 and desk.signings() == 0 and not @is_stale(desk) {
        ink_in(tab, ".as-plain")
      } else {
        []
      }

      press(tab, "Open guest 1")
      if ink_in(tab, ".as-plain") != handwriting {
        desk.record(@new_copy(@changes), desk.signings() + 1)
      } else if desk.signings() > 0 {
        desk.record(desk.copies[desk.present], desk.signings())
      }

      @save(desk)
    }
    :change_nib => {
      before = desk.ink()
      tab.click(if tab.attribute("Fine", "aria-pressed") == "true" { "Broad" } else { "Fine" })
      if desk.ink() == before { return }
      desk.record(desk.copies[desk.present], 1)
      @save(desk)
    }
    :undo | :redo => {
      next = desk.present + (if step == :undo { -1 } else { 1 })
      if not (0 <= next < desk.copies.size) { return }
      tab.click(if step == :undo { "Undo" } else { "Redo" })
      desk.present = next
      @save(desk)
    }
    :keep => {
      press(tab, "Keep changes")
      if guest_file(tab) != file { @changes += 1 }
      @seen[desk.copies[desk.present]] = @changes
      if @saved_ink == desk.ink() { @save(desk) }
    }
    :reload => {
      reload(tab)
      expect desk.ink() == @saved_ink
      desk.present = -1
      desk.record(@new_copy(@saved_seen), desk.signings() + 1)
    }
    :sign_everyone => {
      sign_everyone(tab, :clerk)
      if guest_file(tab) != file { @changes += 1 }
    }
  }
}

fn guest_file(tab: BrowserTab) -> Text? { tab.stored_file("guest/000")?.text() }

test "whatever two tabs do, each warns just when the guest has changed since its copy was opened or kept" {
  set_time_limit(120s)
  var dice = random.new(each(0..8)), model = Model {}
  var desks = [Desk { tab: open_desk() }, Desk { tab: open_desk() }]

  // A blank pad would spend the test's time on its specimen.
  for desk in desks { desk.tab.click("Henry") }
  shelve(desks[0].tab, [guest.text_of(hands.signature_of(hands.li()))])
  reload(desks[1].tab)
  for edit desk in desks { model.follow(edit desk, :open) }
  for _ in 0..40 {
    // Most steps are in one tab, so that its Undo has a long way to go.
    which = if dice.below(4) == 0 { 1 } else { 0 }
    model.follow(edit desks[which], Step.all[dice.below(Step.all.size)])
    for desk in desks {
      expect desk.tab.has_text(css(".guest-bar"), "Keep changes would replace")
        == model.is_stale(desk)
    }
  }
}
