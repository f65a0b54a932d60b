// A plain model of when the pad should warn that its guest has changed.
import random
import test_tabs { BrowserTab, css, wait }
import ./guest
import ./hands
import ./helpers { ink_in, open_desk, press, reload, shelve }

with test_tabs

type Step = open | change_nib | undo | redo | keep | reload | sign_everyone

// `copies` has the number of the copy that's on the pad, for each state that Undo or Redo can
// reach.
data Desk { tab: BrowserTab, copies: List<Int> = [], present: Int = -1 }

fn Desk.record(edit self, number: Int, states: Int) {
  @copies = @copies[..@present + 1] + List.filled(states, number)
  @present = @copies.size - 1
}

fn Desk.ink(self) -> List<Text> { ink_in(@tab, ".camera") }

fn Desk.signings(self) -> Int { @tab.count(css(".pips .reached")) }

// `changes` counts the guest's changes, and `seen` has that count as each copy was opened or last
// kept. The browser has saved a pad with this ink, whose copy had seen `saved_seen`.
data Model {
  changes: Int = 0,
  seen: List<Int> = [],
  saved_ink: List<Text> = [],
  saved_seen: Int = 0,
}

fn Model.new_copy(edit self, seen: Int) -> Int {
  @seen.push(seen)
  @seen.size - 1
}

fn Model.is_stale(self, desk: Desk) -> Bool { @seen[desk.copies[desk.present]] != @changes }

fn Model.save(edit self, desk: Desk) {
  @saved_ink = desk.ink()
  @saved_seen = @seen[desk.copies[desk.present]]
}

fn Model.follow(edit self, edit desk: Desk, step: Step) {
  (tab, file) = (desk.tab, guest_file(desk.tab))
  match step {
    :open => {
      // If the pad has the handwriting of an unchanged guest already, that's still the same copy.
      handwriting = if desk.present >= 0 and desk.signings() == 0 and not @is_stale(desk) {
        ink_in(tab, ".as-plain")
      } else {
        []
      }

      press(tab, "Open guest 1")
      if ink_in(tab, ".as-plain") != handwriting {
        desk.record(@new_copy(@changes), desk.signings() + 1)
      } else if desk.signings() > 0 {
        desk.record(desk.copies[desk.present], desk.signings())
      }

      @save(desk)
    }
    :change_nib => {
      before = desk.ink()
      tab.click(if tab.attribute("Fine", "aria-pressed") == "true" { "Broad" } else { "Fine" })
      if desk.ink() == before { return }
      desk.record(desk.copies[desk.present], 1)
      @save(desk)
    }
    :undo | :redo => {
      next = desk.present + (if step == :undo { -1 } else { 1 })
      if not (0 <= next < desk.copies.size) { return }
      tab.click(if step == :undo { "Undo" } else { "Redo" })
      desk.present = next
      @save(desk)
    }
    :keep => {
      press(tab, "Keep changes")
      if guest_file(tab) != file { @changes += 1 }
      @seen[desk.copies[desk.present]] = @changes
      if @saved_ink == desk.ink() { @save(desk) }
    }
    :reload => {
      reload(tab)
      expect desk.ink() == @saved_ink
      desk.present = -1
      desk.record(@new_copy(@saved_seen), desk.signings() + 1)
    }
    :sign_everyone => {
      tab.type("up to", "Clerk")
      press(tab, "Sign everyone")
      if guest_file(tab) != file { @changes += 1 }
    }
  }
}

fn guest_file(tab: BrowserTab) -> Text? { tab.stored_file("guest/000")?.text() }

test "whatever two tabs do, each warns just when the guest has changed since its copy was opened or kept" {
  set_time_limit(120s)
  var dice = random.new(each(0..8)), model = Model {}
  var desks = [Desk { tab: open_desk() }, Desk { tab: open_desk() }]

  // A blank pad would spend the test's time on its specimen.
  for desk in desks { desk.tab.click("Henry") }
  shelve(desks[0].tab, [guest.text_of(hands.signature_of(hands.li()))])
  reload(desks[1].tab)
  for edit desk in desks { model.follow(edit desk, :open) }
  for _ in 0..40 {
    // Most steps are in one tab, so that its Undo has a long way to go.
    which = if dice.below(4) == 0 { 1 } else { 0 }
    model.follow(edit desks[which], Step.all[dice.below(Step.all.size)])
    for desk in desks {
      expect desk.tab.has_text(css(".guest-bar"), "Keep changes would replace")
        == model.is_stale(desk)
    }
  }
}
