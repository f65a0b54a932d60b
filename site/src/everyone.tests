import test_tabs { BrowserTab, becomes_true, css, role, wait }
import ./alphabet
import ./hands
import ./helpers { captions, ink_in, invite, open_desk, pieces, press, reload, shapes, shelve }
import ./inspector
import ./samples { Sample }
import ./signature { Flourish }

with test_tabs

fn saved(sample: Sample, rank: Rank) -> Text {
  guest.text_of(hands.signed_as(sample.strokes(), rank))
}

fn files(tab: BrowserTab, count: Size) -> List<Text> {
  List.filled_by(count, i => tab.stored_file("guest/{i.zero_pad(3)}")?.text() else "")
}

fn begin(tab: BrowserTab, rank: Rank) {
  tab.type("up to", rank.title)
  tab.click("Sign everyone")
}

fn report(tab: BrowserTab) -> Text { tab.texts(css(".progress p")).join("") }

test "everyone below a knight becomes one and keeps what it had, and a second time changes nothing" {
  set_time_limit(120s)
  tab = open_desk()
  expect tab.is_disabled("Sign everyone")
  before = [saved(:amelia, :plain), saved(:henry, :notary), saved(:lady_jane, :emperor)]
  shelve(tab, before)
  begin(tab, :knight)
  wait(1s)
  expect captions(tab) == ["1. Knight", "2. Knight", "3. Emperor"]
  expect report(tab) == "Signed 2 of 2 guests up to Knight."
  after = files(tab, 3)
  expect after[2] == before[2]
  for i in 0..2 {
    (some(was), some(now)) =
      (guest.signature_in(before[i]), guest.signature_in(after[i])) else panic("both can be read")
    expect now.strokes == was.strokes and now.flourishes_at(was.rank()) == was.flourishes
    expect Rank.all[1..5].all(rank => now.flourishes.any(it => it.rank == rank))
    expect inspector.blots(now) == 0 and inspector.trespasses(now) == 0
  }

  press(tab, "Sign everyone")
  expect files(tab, 3) == after and report(tab) == "Nobody is below a Knight."
}

fn remarks(tab: BrowserTab, number: Int) -> List<Text> {
  tab.texts(css(".pieces > li:nth-child({number}) .remark"))
}

test "the list says that a lone O's clerk found no free end, and says nothing of Amelia's" {
  set_time_limit(120s)
  tab = open_desk()
  tab.store(
    :local,
    "signature",
    guest.text_of(hands.signature_of(alphabet.plain.print("O").strokes)),
  )
  reload(tab)
  press(tab, "Add to guest list")
  _ = invite(tab, "Amelia")
  expect tab.count(css(".remark")) == 0
  begin(tab, :knight)
  wait(1s)
  for _ in 0..2 {
    expect captions(tab) == ["1. Knight", "2. Knight"]
    expect remarks(tab, 1) == ["The Clerk's signing found no free end."]
    expect remarks(tab, 2).is_empty()
    reload(tab)
  }
}

test "the list names each rank that found no free end, and none that wasn't signed" {
  var name = hands.signature_of(hands.capitals())
  for (rank, places) in [
    (Rank.clerk, [(300.0, 400.0), (700.0, 400.0)]),
    (Rank.notary, [(700.0, 400.0), (800.0, 380.0)]),
    (Rank.knight, [(300.0, 420.0), (700.0, 420.0)]),
    (Rank.baron, [(300.0, 440.0), (700.0, 440.0)]),
  ] {
    dots = hands.through(places).dots
    expect name.add(Flourish { rank, figure: :swash, root: :apart, loose: :last, dots }) is none
  }

  tab = open_desk()
  shelve(tab, [guest.text_of(name)])
  expect remarks(tab, 1) == ["The Clerk's, Knight's and Baron's signings found no free end."]
}

test "it shows how far it has got, and Stop keeps those who are done" {
  set_time_limit(120s)
  tab = open_desk()
  shelve(tab, List.filled(6, saved(:henry, :plain)))
  begin(tab, :notary)
  while report(tab) != "Signed 2 of 6 guests up to Notary so far." { wait(2ms) }
  expect tab.count(role(:progressbar)) == 1
  press(tab, "Stop")
  expect report(tab) == "Stopped after signing 2 of 6 guests up to Notary."
  reload(tab)
  expect captions(tab).map(it => it.ends_with("Notary")) == [true, true, false, false, false, false]
}

test "it stops and says so if a guest can't be saved" {
  set_time_limit(120s)
  tab = open_desk()
  before = [saved(:henry, :plain), saved(:amelia, :plain)]
  shelve(tab, before)
  tab.set_storage_full(true)
  begin(tab, :clerk)
  wait(1s)
  expect report(tab).contains("couldn't be saved") and files(tab, 2) == before
}

test "a guest that another tab removes or replaces while it's being signed isn't brought back" {
  set_time_limit(120s)
  (first, second) = (open_desk(), open_desk())
  shelve(first, [saved(:henry, :plain), saved(:amelia, :plain), saved(:lady_jane, :plain)])
  reload(second)
  for button in ["Open guest 2", "Poster", "Sign as a Clerk"] { press(second, button) }
  wait(3s)
  poster = ink_in(second, ".camera")
  begin(first, :clerk)
  wait(Duration.from_ms(each(0, 5)))
  second.click("Remove guest 1")
  wait(10ms)
  second.click("Keep changes")
  wait(1s)
  for tab in [first, second] {
    expect captions(tab) == ["1. Clerk", "2. Clerk"] and pieces(tab)[0] == poster
  }
}

test "when two tabs sign everyone at once, no signing that was saved is replaced" {
  set_time_limit(120s)
  (first, second) = (open_desk(), open_desk())
  shelve(first, [saved(:henry, :plain), saved(:amelia, :plain)])
  reload(second)
  begin(first, :clerk)
  begin(second, :notary)
  var seen = files(first, 2)
  for _ in 0..20 {
    wait(4ms)
    now = files(first, 2)
    for i in 0..2 {
      (some(was), some(is_now)) =
        (guest.signature_in(seen[i]), guest.signature_in(now[i])) else panic("both can be read")
      expect is_now.flourishes_at(was.rank()) == was.flourishes
    }

    seen = now
  }

  for tab in [first, second] { expect captions(tab) == ["1. Notary", "2. Notary"] }
}

fn wait_for(tab: BrowserTab, line: Str) {
  for _ in 0..500 {
    if report(tab) == line { return }
    wait(1ms)
  }

  expect report(tab) == line
}

test "guests who are removed before they're signed aren't counted, and taking one back ends the line" {
  set_time_limit(120s)
  tab = open_desk()
  shelve(tab, List.filled(6, guest.text_of(hands.signature_of(hands.li()))))
  begin(tab, :emperor)
  for button in ["Remove guest 6", "Remove guest 5"] { tab.click(button) }
  wait_for(tab, "Signed 2 of 4 guests up to Emperor so far.")
  wait(1s)
  expect report(tab) == "Signed 4 of 4 guests up to Emperor."
  press(tab, "Take back the removal")
  expect report(tab) == "" and captions(tab)[4] == "5. As written"
}

test "the line that nobody is below a clerk goes when somebody is, whichever tab adds him" {
  set_time_limit(120s)
  (first, second) = (open_desk(), open_desk())
  _ = invite(first, "Amelia")
  for _ in 0..2 {
    begin(first, :clerk)
    wait(1s)
  }

  adder = if each(false, true) { second } else { first }
  _ = invite(adder, "Lady Jane", signings: 1)
  expect report(first) == "Nobody is below a Clerk."
  _ = invite(adder, "Henry")
  expect report(first) == ""
  press(first, "Remove guest 3")
  expect report(first) == ""
}
