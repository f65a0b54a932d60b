import json
import ./hands
import ./inspector
import ./keepsake { Keepsake }
import ./samples { Sample }
import ./scribe
import ./stationery { Cut, Slant }
import ./vector { at }

// Changes the nib, and checks what comes of it by other means than the Signature's own.
fn redrawn(before: Signature, cut: Cut) -> Signature {
  after = with_nib(before, cut.nib())
  expect after.nib == cut.nib() and after.strokes == before.strokes
  expect after.flourishes.map(it => (it.rank, it.figure))
    == before.flourishes.map(it => (it.rank, it.figure))
  expect inspector.blots(after) == 0 and inspector.trespasses(after) == 0
  for stroke in after.strokes { expect inspector.crossings(stroke, after) == 0 }
  expect json.decode<Keepsake>(json.encode(keepsake.of(after, :gold))).signature() == after
  for flourish in inspector.extensions(Signature(after.nib, after.strokes), after) {
    expect inspector.sharpest_turn_into(flourish, Signature(after.nib, after.strokes)) < 22.0
  }

  after
}

test "a name that the new nib can draw keeps every stroke and flourish" {
  knight = hands.signed_as(each(Sample.all).strokes(), :knight)
  fine = with_nib(knight, Cut { breadth: :fine }.nib())
  expect fine.nib == Cut { breadth: :fine }.nib()
  expect fine.strokes == knight.strokes and fine.flourishes == knight.flourishes
}

test "a nib is refused if a flourish can't be drawn with it, whichever rank that's of" {
  hemmed_in = hands.hemmed_in()
  expect with_nib(hemmed_in, Cut { slant: :steep }.nib()) fails Clash {
    flourish: Flourish { rank: :notary, .. },
    objection: :thick_crosses_thick,
  }
}

test "of two lines that come to cross thickly, only the thinner is bent, and only near there" {
  var before = hands.signature_of(Sample.amelia.strokes())
  (upright, rising) = ([(500.0, 450.0), (500.0, 600.0)], [(200.0, 574.0), (800.0, 468.0)])
  is_rising_first = each(false, true)
  for places in if is_rising_first { [rising, upright] } else { [upright, rising] } {
    dots = hands.through(places).dots
    swash = Flourish { rank: :clerk, figure: :swash, root: :apart, loose: :neither, dots }
    expect before.add(swash) is none
  }

  after = redrawn(before, Cut { slant: :steep })
  (turned, kept) = if is_rising_first { (0, 1) } else { (1, 0) }
  expect after.flourishes[kept] == before.flourishes[kept]
  moved = before.flourishes[turned].dots.filter(dot => not after.flourishes[turned].dots.has(dot))
  expect not moved.is_empty()
  for dot in moved {
    expect vector.of_dot(dot).distance_to(at(500.0, 521.0)) < 80.0
  }
}

test "an emperor can be drawn at any slant, and then signed over again" {
  set_time_limit(120s)
  emperor = hands.signed_as(each(Sample.henry, Sample.lady_jane).strokes(), :emperor)
  for slant in Slant.all {
    var signature = redrawn(emperor, Cut { slant })
    expect (signature.flourishes == emperor.flourishes) == (slant == :italic)
    signature.take_back()
    _ = scribe.sign(edit signature, 1)
    expect signature.rank() == :emperor and inspector.blots(signature) == 0
  }
}
