import json
import ./alphabet
import ./hands
import ./inspector
import ./keepsake
import ./samples { Sample }
import ./stationery { Breadth, Cut }

type Step =
  | write(u8)
  | borrow(Sample)
  | clear
  | change_nib(Cut)
  | sign(u8)
  | try_another(u8)
  | undo
  | redo
  | reload

fn reloaded(folio: Folio) -> Folio {
  saved = json.encode(keepsake.of(folio.signature, :gold))
  Folio(json.try_decode<Keepsake>(saved) else panic("it was just written"))
}

fn signed(times: Int) -> Folio {
  var folio = Folio(Keepsake { strokes: hands.li() })
  for seed in 0..times { expect folio.sign(seed) is not none }
  folio
}

// What someone would expect to see after a reload's Undo: the ranks that were signed, oldest first.
fn signings_before(signature: Signature) -> List<Signature> {
  Rank.all[..Int(signature.rank())].map(rank => {
    var then = Signature(signature.nib, signature.strokes)
    for flourish in signature.flourishes {
      if Int(flourish.rank) <= Int(rank) { expect then.add(flourish) is none }
    }

    then
  })
}

// The model is a list of every state, with a finger on the present one.
fn follow(steps: [Step]) {
  var folio = Folio(Keepsake { strokes: hands.li() })
  var states: List<Signature> = [folio.signature], present = 0
  for step in steps {
    before = copy folio.signature
    match step {
      :undo => {
        expect folio.undo() == (present > 0)
        present = max(present - 1, 0)
      }
      :redo => {
        expect folio.redo() == (present < states.size - 1)
        present = min(present + 1, states.size - 1)
      }
      :reload => {
        folio = reloaded(folio)
        states = signings_before(before) + [before]
        present = states.size - 1
      }
      else => {
        has_changed = take_step(edit folio, step)
        expect has_changed == (folio.signature != before)
        if has_changed {
          states = states[..present + 1] + [folio.signature]
          present += 1
        }
      }
    }

    expect folio.signature == states[present]
    expect (folio.can_undo(), folio.can_redo()) == (present > 0, present < states.size - 1)
  }

  expect inspector.blots(folio.signature) == 0 and inspector.trespasses(folio.signature) == 0
}

fn take_step(edit folio: Folio, step: Step) -> Bool {
  before = copy folio.signature
  match step {
    :write(x) => folio.write(hands.through([(F64(x) * 3.0, 260.0), (F64(x) * 3.0, 340.0)]))
    :borrow(sample) => folio.begin_again(sample.strokes())
    :clear => folio.begin_again([])
    :change_nib(cut) => {
      has_changed = folio.change_nib(cut.nib()) catch _ { return false }
      expect folio.signature.nib == cut.nib() and folio.signature.strokes == before.strokes
      expect folio.signature.rank() == before.rank()
      has_changed
    }
    :sign(seed) => {
      can_sign = not before.strokes.is_empty() and before.rank() != :emperor
      expect (folio.sign(seed) is not none) == can_sign
      can_sign
    }

    // The same seed gives the same flourishes again.
    :try_another(seed) => folio.try_another(seed) is not none and folio.signature != before
    else => panic("the model takes that step")
  }
}

test "Undo, Redo and a reload agree with a plain list of states, whatever is done" (
  steps: [Step; 10],
) {
  set_time_limit(120s)
  follow(steps)
}

test "they agree after signings, other tries and reloads in a row too" {
  set_time_limit(120s)
  follow([
    :sign(1),
    :sign(2),
    :try_another(3),
    :write(9),
    :change_nib(Cut { breadth: :fine }),
    :undo,
    :reload,
    :try_another(4),
    :sign(5),
    :clear,
    :undo,
    :reload,
    :undo,
    :undo,
    :undo,
    :undo,
    :redo,
    :sign(6),
    :redo,
  ])
}

test "another try gives other flourishes, and needs a signing to try again" {
  var folio = signed(2)
  first = copy folio.signature
  expect folio.try_another(9) is not none and folio.signature != first
  folio = signed(0)
  expect folio.try_another(9) is none and not folio.can_undo()
}

test "if a saved signing is refused, the later ones stay, and are tried again at their own rank" {
  var kept = keepsake.of(signed(2).signature, :gold)
  kept.flourishes[0].dots = hands.through([(300.0, 300.0), (600.0, 300.0)]).dots
  var folio = Folio(kept)
  expect folio.signature.flourishes == kept.flourishes[1..]
  expect folio.try_another(9) is not none and folio.signature.rank() == :notary
}

test "a name can still be unsigned after a hundred other tries" {
  set_time_limit(120s)
  var folio = signed(1)
  for seed in 1..=100 { expect folio.try_another(seed) is not none }
  while folio.undo() {}
  expect folio.signature.rank() == :plain
}

test "Undo goes back through every state to a cleared signature, however long ago that was" {
  set_time_limit(120s)
  var folio = signed(1), states = List<Signature>()
  for i in 0..each(101, 1500) {
    states.push(folio.signature)
    step: Step = match i % 4 {
      0 => :clear
      1 => :change_nib(Cut { breadth: Breadth.all[(i / 4) % 3] })
      else => :write(u8.wrap(i))
    }

    expect take_step(edit folio, step)
  }

  for state in states.reversed() { expect folio.undo() and folio.signature == state }
  expect folio.signature.rank() == :clerk
}

test "each try at a baron extends an end that the knight's signature had" {
  set_time_limit(120s)
  var folio = Folio(Keepsake { strokes: alphabet.plain.print(each("Jill", "TOM")).strokes })
  for seed in 1..=4 { expect folio.sign(seed) is not none }
  knight = copy folio.signature
  for seed in 5..=10 {
    expect (if seed == 5 { folio.sign(seed) } else { folio.try_another(seed) }) is not none
    expect folio.signature.rank() == :baron
    expect not inspector.extensions(knight, folio.signature).is_empty()
  }
}

test "a guest that's opened can be undone to its handwriting, written on, and is still that guest" {
  var folio = signed(1)
  (before, guest) = (copy folio.signature, hands.signed_as(Sample.henry.strokes(), :notary))
  henry = Source { opening: 0, guest: "henry", edition: "first" }
  folio.open(guest, "henry", "first")
  for earlier in signings_before(guest).reversed() {
    expect folio.undo() and folio.signature == earlier and folio.source() == henry
  }

  expect folio.write(hands.through([(800.0, 260.0), (800.0, 340.0)])) and folio.source() == henry
  expect folio.undo() and folio.undo() and folio.signature == before and folio.source() is none
}
