import random
import sim { always }
import test_tabs { BrowserTab, css, role, wait }
import ./alphabet
import ./hands
import ./helpers {
  begin_signing_everyone, captions, ink_in, invite, open_desk, open_with, pieces, press, reload,
  shelve, sign_everyone,
}
import ./inspector
import ./samples { Sample }

with test_tabs

fn saved(sample: Sample, rank: Rank) -> Text {
  guest.text_of(hands.signed_as(sample.strokes(), rank))
}

fn files(tab: BrowserTab, count: Size) -> List<Text> {
  List.filled_by(count, i => tab.stored_file("guest/{i.zero_pad(3)}")?.text() else "")
}

fn report(tab: BrowserTab) -> Text { tab.texts(css(".progress p")).join("") }

test "everyone below a knight becomes one and keeps what it had, and a second time changes nothing" {
  set_time_limit(120s)
  tab = open_desk()
  expect tab.is_disabled("Sign everyone")
  before = [saved(:amelia, :plain), saved(:henry, :notary), saved(:lady_jane, :emperor)]
  shelve(tab, before)
  sign_everyone(tab, :knight)
  expect captions(tab) == ["1. Knight", "2. Knight", "3. Emperor"]
  expect report(tab) == "Signed 2 of 2 guests up to Knight."
  after = files(tab, 3)
  expect after[2] == before[2]
  for i in 0..2 {
    (some(was), some(now)) =
      (guest.signature_in(before[i]), guest.signature_in(after[i])) else panic("both can be read")
    expect now.strokes == was.strokes and now.flourishes_at(was.rank()) == was.flourishes
    expect Rank.all[1..5].all(rank => now.flourishes.any(it => it.rank == rank))
    expect inspector.blots(now) == 0 and inspector.trespasses(now) == 0
  }

  press(tab, "Sign everyone")
  expect files(tab, 3) == after and report(tab) == "Nobody is below a Knight."
}

fn remarks(tab: BrowserTab, number: Int) -> List<Text> {
  tab.texts(css(".pieces > li:nth-child({number}) .remark"))
}

test "the list says that a lone O's clerk found no free end, and says nothing of Amelia's" {
  set_time_limit(120s)
  tab = open_with(guest.text_of(hands.signature_of(alphabet.plain.print("O").strokes)))
  press(tab, "Add to guest list")
  _ = invite(tab, "Amelia")
  expect tab.count(css(".remark")) == 0
  sign_everyone(tab, :knight)
  for _ in 0..2 {
    expect captions(tab) == ["1. Knight", "2. Knight"]
    expect remarks(tab, 1) == ["The Clerk's signing found no free end."]
    expect remarks(tab, 2).is_empty()
    reload(tab)
  }
}

test "the list names each rank that found no free end, and none that wasn't signed" {
  var name = hands.signature_of(hands.capitals())
  for (rank, places) in [
    (Rank.clerk, [(300.0, 400.0), (700.0, 400.0)]),
    (Rank.notary, [(700.0, 400.0), (800.0, 380.0)]),
    (Rank.knight, [(300.0, 420.0), (700.0, 420.0)]),
    (Rank.baron, [(300.0, 440.0), (700.0, 440.0)]),
  ] {
    expect name.add(hands.swash(hands.through(places).dots, rank: rank, loose: :last)) is none
  }

  tab = open_desk()
  shelve(tab, [guest.text_of(name)])
  expect remarks(tab, 1) == ["The Clerk's, Knight's and Baron's signings found no free end."]
}

test "it shows how far it has got, and Stop keeps those who are done" {
  set_time_limit(120s)
  tab = open_desk()
  shelve(tab, List.filled(6, saved(:henry, :plain)))
  begin_signing_everyone(tab, :notary)
  while report(tab) != "Signed 2 of 6 guests up to Notary so far." { wait(2ms) }
  expect tab.count(role(:progressbar)) == 1
  press(tab, "Stop")
  expect report(tab) == "Stopped after signing 2 of 6 guests up to Notary."
  reload(tab)
  expect captions(tab).map(it => it.ends_with("Notary")) == [true, true, false, false, false, false]
}

test "it stops and says so if a guest can't be saved" {
  set_time_limit(120s)
  tab = open_desk()
  before = [saved(:henry, :plain), saved(:amelia, :plain)]
  shelve(tab, before)
  tab.set_storage_full(true)
  sign_everyone(tab, :clerk)
  expect report(tab).contains("couldn't be saved") and files(tab, 2) == before
}

test "a guest that another tab removes or replaces while it's being signed isn't brought back" {
  set_time_limit(120s)
  (first, second) = (open_desk(), open_desk())
  shelve(first, [saved(:henry, :plain), saved(:amelia, :plain), saved(:lady_jane, :plain)])
  reload(second)
  for button in ["Open guest 2", "Poster", "Sign as a Clerk"] { press(second, button) }
  wait(3s)
  poster = ink_in(second, ".camera")
  begin_signing_everyone(first, :clerk)
  wait(Duration.from_ms(each(0, 5)))
  second.click("Remove guest 1")
  wait(10ms)
  second.click("Keep changes")
  wait(1s)
  for tab in [first, second] {
    expect captions(tab) == ["1. Clerk", "2. Clerk"] and pieces(tab)[0] == poster
  }
}

test "when two tabs sign everyone at once, no signing that was saved is replaced" {
  set_time_limit(120s)
  (first, second) = (open_desk(), open_desk())
  shelve(first, [saved(:henry, :plain), saved(:amelia, :plain)])
  reload(second)
  begin_signing_everyone(first, :clerk)
  begin_signing_everyone(second, :notary)
  var seen = files(first, 2)
  for _ in 0..20 {
    wait(4ms)
    now = files(first, 2)
    for i in 0..2 {
      (some(was), some(is_now)) =
        (guest.signature_in(seen[i]), guest.signature_in(now[i])) else panic("both can be read")
      expect is_now.flourishes_at(was.rank()) == was.flourishes
    }

    seen = now
  }

  for tab in [first, second] { expect captions(tab) == ["1. Notary", "2. Notary"] }
}

fn wait_for(tab: BrowserTab, line: Str) {
  for _ in 0..500 {
    if report(tab) == line { return }
    wait(1ms)
  }

  expect report(tab) == line
}

test "guests who are removed before they're signed aren't counted, and taking one back ends the line" {
  set_time_limit(120s)
  tab = open_desk()
  shelve(tab, List.filled(6, guest.text_of(hands.signature_of(hands.li()))))
  begin_signing_everyone(tab, :emperor)
  for button in ["Remove guest 6", "Remove guest 5"] { tab.click(button) }
  wait_for(tab, "Signed 2 of 4 guests up to Emperor so far.")
  wait(1s)
  expect report(tab) == "Signed 4 of 4 guests up to Emperor."
  always(() => not report(tab).starts_with("Stopped"), () => press(tab, "Take back the removal"))
  expect report(tab) == "" and captions(tab)[4] == "5. As written"
}

test "the line that nobody is below a clerk goes when somebody is, whichever tab adds him" {
  set_time_limit(120s)
  (first, second) = (open_desk(), open_desk())
  _ = invite(first, "Amelia")
  for _ in 0..2 { sign_everyone(first, :clerk) }

  adder = if each(false, true) { second } else { first }
  _ = invite(adder, "Lady Jane", signings: 1)
  expect report(first) == "Nobody is below a Clerk."
  _ = invite(adder, "Henry")
  expect report(first) == ""
  press(first, "Remove guest 3")
  expect report(first) == ""
}

fn li(rank: Rank) -> Text { guest.text_of(hands.signed_as(hands.li(), rank)) }

// The guests are a notary and two others, and the pad has a name, so that no specimen is signed.
fn two_tabs() -> (BrowserTab, BrowserTab) {
  (first, second) = (open_desk(), open_desk())
  first.click("Henry")
  shelve(first, [li(:notary), li(:plain), li(:plain)])
  reload(second)
  (first, second)
}

fn says_all_are_signed(line: Str) -> Bool {
  line == "Nobody is below a Clerk."
    or (line.words().list() is ["Signed", done, "of", due, _, "up", "to", "Clerk."] and done == due)
}

type Step = sign | stop | add | remove | take_back | unsign

test "whatever is done to the list, and whenever, the line never invites printing an unsigned guest" {
  set_time_limit(120s)
  var dice = random.new(each(0..6))
  (first, second) = two_tabs()
  for _ in 0..30 {
    (tab, number) = (if dice.below(2) == 0 { first } else { second }, 1 + dice.below(3))
    (presser, buttons): (BrowserTab, List<Text>) = match Step.all[dice.below(Step.all.size)] {
      :sign => (first, ["Sign everyone"])
      :stop => (first, ["Stop"])
      :add => (tab, ["Henry", "Add to guest list"])
      :remove => (tab, ["Remove guest {number}"])
      :take_back => (tab, ["Take back the removal"])
      :unsign => (tab, ["Open guest {number}", "Undo", "Keep changes"])
    }

    for button in buttons {
      if first.is_visible(css("#up-to")) { first.type("up to", "Clerk") }
      if presser.is_visible(button) and presser.is_enabled(button) { presser.click(button) }

      // A guest takes 10 ms to sign, so most presses come in the middle of Sign everyone.
      for _ in 0..1 + dice.below(4) {
        wait(4ms)
        if first.is_enabled("Print the guests") and says_all_are_signed(report(first)) {
          expect not captions(first).any(it => it.ends_with("As written"))
        }
      }

      if button.starts_with("Open") { wait(1s) }
    }
  }
}

test "any last line goes when a guest below its rank comes, and stays through other changes" {
  set_time_limit(120s)
  (first, second) = two_tabs()
  is_stopped = each(false, true)
  begin_signing_everyone(first, :clerk)
  if is_stopped { first.click("Stop") }
  wait(1s)
  line = if is_stopped { "Stopped after signing 0 of 2" } else { "Signed 2 of 2" }
  for button in [
    "Move guest 2 later", "Open guest 1", "Undo", "Keep changes", "Add to guest list",
    "Remove guest 4", "Take back the removal",
  ] {
    press(second, button)
    expect report(first) == "{line} guests up to Clerk."
  }

  buttons: List<Str> = match each(0..3) {
    0 => ["Henry", "Add to guest list"]
    1 => ["Open guest 1", "Undo", "Keep changes"]
    else => if is_stopped {
      ["Open guest 2", "Keep changes"]
    } else {
      ["Open guest 2", "Undo", "Keep changes"]
    }
  }

  for button in buttons { press(second, button) }
  expect report(first) == ""
}

test "after Stop, a guest who's removed unsigned is left out, and one who was signed still counts" {
  set_time_limit(120s)
  (first, second) = two_tabs()
  _ = invite(second, "Henry")
  begin_signing_everyone(first, :clerk)
  wait_for(first, "Signed 1 of 3 guests up to Clerk so far.")
  press(first, "Stop")
  for button in ["Remove guest 2", "Remove guest 3"] { press(second, button) }
  expect report(first) == "Stopped after signing 1 of 2 guests up to Clerk."
  press(second, "Take back the removal")
  expect report(first) == ""
}

test "a guest who's taken back before the end is signed too" {
  set_time_limit(120s)
  (first, _) = two_tabs()
  _ = invite(first, "Henry")
  begin_signing_everyone(first, :clerk)
  first.click("Remove guest 3")
  wait_for(first, "Signed 1 of 2 guests up to Clerk so far.")
  press(first, "Take back the removal")
  expect report(first) == "Signed 3 of 3 guests up to Clerk."
}

test "an unsigned guest who's added while it runs isn't signed, and no line is left" {
  set_time_limit(120s)
  tab = open_desk()
  tab.click("Amelia")
  shelve(tab, List.filled(6, saved(:henry, :plain)))
  begin_signing_everyone(tab, :emperor)
  expect tab.is_visible("Stop")
  press(tab, "Add to guest list")
  expect captions(tab) == List.filled_by(6, i => "{i + 1}. Emperor") + ["7. As written"]
  expect report(tab) == ""
  sign_everyone(tab, :emperor)
  expect report(tab) == "Signed 1 of 1 guest up to Emperor."
}

test "a guest who can't be read isn't counted, and leaves no gap among the cards" {
  set_time_limit(120s)
  tab = open_desk()
  shelve(tab, [saved(:amelia, :plain), `{"strokes": 7}`, saved(:henry, :plain)])
  sign_everyone(tab, :clerk)
  expect report(tab) == "Signed 2 of 2 guests up to Clerk."
  [amelia, _, henry] = pieces(tab) else panic("three guests are listed")
  press(tab, "Print the guests")
  tab.set_printing(true)
  expect tab.count(css(".leaf")) == 1 and tab.count(css(".printout [role=img]")) == 2
  expect ink_in(tab, ".leaf svg:nth-child(1)") == amelia
  expect ink_in(tab, ".leaf svg:nth-child(2)") == henry
  [left, right] = tab.bounding_boxes(css(".printout [role=img]")) else panic("there are two")
  expect right.x.is_near(left.x + left.width, 0.1) and right.y == left.y
}
