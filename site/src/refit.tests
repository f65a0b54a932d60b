import json
import ./crowd { Script }
import ./hands
import ./inspector
import ./keepsake { Keepsake }
import ./samples { Sample }
import ./scribe
import ./stationery { Breadth, Cut, Slant }
import ./vector { at }

const cuts: List<Cut> =
  Breadth.all.flat_map(breadth => Slant.all.map(slant => Cut { breadth, slant }))

// Changes the nib, and checks what comes of it by other means than the Signature's own.
fn redrawn(before: Signature, cut: Cut) -> Signature {
  after = with_nib(before, cut.nib())
  expect after.nib == cut.nib() and after.strokes == before.strokes
  expect after.flourishes.map(it => (it.rank, it.figure))
    == before.flourishes.map(it => (it.rank, it.figure))
  expect inspector.blots(after) == 0 and inspector.trespasses(after) == 0
  for stroke in after.strokes { expect inspector.crossings(stroke, after) == 0 }
  expect json.decode<Keepsake>(json.encode(keepsake.of(after, :gold))).signature() == after
  for flourish in inspector.extensions(Signature(after.nib, after.strokes), after) {
    expect inspector.sharpest_turn_into(flourish, Signature(after.nib, after.strokes)) < 22.0
  }

  after
}

test "a name that the new nib can draw keeps every stroke and flourish" {
  knight = hands.signed_as(each(Sample.all).strokes(), :knight)
  fine = with_nib(knight, Cut { breadth: :fine }.nib())
  expect fine.nib == Cut { breadth: :fine }.nib()
  expect fine.strokes == knight.strokes and fine.flourishes == knight.flourishes
}

test "a nib is refused if a flourish can't be drawn with it, whichever rank that's of" {
  hemmed_in = hands.hemmed_in()
  expect with_nib(hemmed_in, Cut { slant: :steep }.nib()) fails Clash {
    flourish: Flourish { rank: :notary, .. },
    objection: :thick_crosses_thick,
  }
}

test "of two lines that come to cross thickly, only the thinner is bent, and only near there" {
  var before = hands.signature_of(Sample.amelia.strokes())
  (upright, rising) = ([(500.0, 450.0), (500.0, 600.0)], [(200.0, 574.0), (800.0, 468.0)])
  is_rising_first = each(false, true)
  for places in if is_rising_first { [rising, upright] } else { [upright, rising] } {
    expect before.add(hands.swash(hands.through(places).dots)) is none
  }

  after = redrawn(before, Cut { slant: :steep })
  (turned, kept) = if is_rising_first { (0, 1) } else { (1, 0) }
  expect after.flourishes[kept] == before.flourishes[kept]
  moved = before.flourishes[turned].dots.filter(dot => not after.flourishes[turned].dots.has(dot))
  expect not moved.is_empty()
  for dot in moved {
    expect vector.of_dot(dot).distance_to(at(500.0, 521.0)) < 80.0
  }
}

test "an emperor can be drawn at any slant, and then signed over again" {
  set_time_limit(120s)
  emperor = hands.signed_as(each(Sample.all).strokes(), :emperor)
  for slant in Slant.all {
    var signature = redrawn(emperor, Cut { slant })
    expect (signature.flourishes == emperor.flourishes) == (slant == :italic)
    signature.take_back()
    _ = scribe.sign(edit signature, 1)
    expect signature.rank() == :emperor and inspector.blots(signature) == 0
  }
}

test "a spiral that Poster would take into the letters moves out, and its end still isn't free" {
  broad = hands.signed_as(Sample.amelia.strokes(), :knight)
  poster = redrawn(broad, Cut { breadth: :poster })
  [spiral] = broad.flourishes.filter(it => not poster.flourishes.has(it)) else panic("one moved")
  start = vector.of_dot(spiral.dots[0])
  expect (spiral.figure, spiral.root) == (:spiral, :letter)
  expect poster.flourishes.any(it => 0.0 < vector.of_dot(it.dots[0]).distance_to(start) < 3.0)
  expect ends.free_ends(redrawn(poster, Cut {})) == ends.free_ends(broad)
}

// The crowd's name of this number, signed up to a rank.
fn member(script: Script, number: Size, rank: Rank) -> Signature {
  hands.signed_up_to(crowd.member(script, number), rank, seed: 100 * number + 1)
}

test "a nib is refused if it would part a signing from the only end that it extends" {
  clerk = member(:printed, 70, :clerk)
  poster = Cut { ..stationery.cut_of(clerk.nib), breadth: :poster }.nib()
  expect inspector.extensions(Signature(clerk.nib, clerk.strokes), clerk).size == 1
  expect drawn(poster, clerk.strokes, bent(clerk, poster)) succeeds
  expect with_nib(clerk, poster) fails Clash { objection: :enters_the_letters, .. }
}

// At 35° both strokes of Ben's B, or of David's D, are thick where they end and the underline
// begins.
test "a line from where two strokes end is turned until it's thin, but not into a corner" {
  (ben, david) = (member(:printed, 112, :clerk), member(:printed, 126, :clerk))
  turned = redrawn(ben, Cut { ..stationery.cut_of(ben.nib), slant: :italic })
  expect turned.flourishes[0].dots[0] == ben.flourishes[0].dots[0]
  expect turned.flourishes[0].dots[1] != ben.flourishes[0].dots[1]
  expect with_nib(david, Cut { ..stationery.cut_of(david.nib), slant: :italic }.nib()) fails Clash {
    objection: :thick_crosses_thick,
    ..,
  }
}

test "ordinary barons go through every nib in turn, and at most one change in twenty is refused" {
  set_time_limit(120s)
  script = each(Script.all)
  var refused = 0
  for number in 0..10 {
    var signature = member(script, 7 * number, :baron)
    for cut in cuts {
      signature = redrawn(signature, cut) catch Clash(_) {
        refused += 1
        continue
      }
    }
  }

  expect refused <= 10 * cuts.size / 20
}

test "bends don't pile up, however often the nib goes to and fro" {
  set_time_limit(120s)
  var signature = hands.signed_as(each(Sample.all).strokes(), :emperor), rounds = List<Signature>()
  for _ in 0..3 {
    for cut in cuts { signature = with_nib(signature, cut.nib()) }
    rounds.push(signature)
  }

  expect rounds[2] == rounds[1]
}

test "an emperor that an earlier version saved can be drawn with any nib" {
  set_time_limit(120s)
  emperor = json.decode<Keepsake>(hands.old_save()).signature()
  for cut in cuts { _ = redrawn(emperor, cut) }
}

test "whatever lines were saved, another nib keeps to the rules or is refused" (
  lines: [[(u8, u8); 3]; 8],
  from: Cut,
  to: Cut,
) {
  set_time_limit(120s)
  var before = Signature(from.nib(), hands.li())
  for i, line in lines {
    // Every other line has only its three dots, which may even be the same.
    places = line.map(((x, y)) => (400.0 + F64(x), 345.0 + F64(y)))
    dots = if i % 2 == 0 {
      hands.through(places).dots
    } else {
      places.map(((x, y)) => at(x, y).to_dot())
    }

    _ = before.add(hands.swash(dots, root: :letter, loose: :last))
  }

  after = with_nib(before, to.nib()) catch _ {
    expect from != to
    return
  }

  expect after.flourishes.size == before.flourishes.size
  expect inspector.blots(after) == 0 and inspector.trespasses(after) == 0
}
