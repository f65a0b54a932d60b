import ./alphabet
import ./hands
import ./samples { Sample }
import ./stationery { Cut }
import ./vector { Vector, at }

fn is_covered(place: Vector, bodies: [Body]) -> Bool {
  dot = place.to_dot()
  bodies.any(body => {
    depth = F64(dot.y) - F64(body.slope * dot.x) / 1000.0
    body.left <= dot.x <= body.right and F64(body.top) <= depth <= F64(body.baseline)
  })
}

test "Li loses only the corners where its strokes end, and keeps the i and the gap before it" {
  bodies = notched_bodies(hands.li(), Cut {}.nib())
  for end in [at(400.0, 150.0), at(530.0, 334.0)] { expect not is_covered(end, bodies) }
  for y in 260..=328 { expect is_covered(at(530.0, F64(y)), bodies) }
  for x in 400..=530 { expect is_covered(at(F64(x), 290.0), bodies) }
}

test "ends that are outside the body already, or that close a ring, get no notch" {
  strokes = each(Sample.amelia.strokes(), alphabet.plain.print("O").strokes)
  expect notched_bodies(strokes, Cut {}.nib()) == baseline.bodies_of(strokes)
}

test "an end gets no notch if there's more writing beyond it" {
  stems = [400.0, 450.0, 500.0].map(x => hands.through([(x, 250.0), (x, 350.0)]))
  comma = hands.through([(510.0, 346.0), (507.0, 368.0)])
  expect not is_covered(at(500.0, 348.0), notched_bodies(stems, Cut {}.nib()))
  expect is_covered(at(500.0, 348.0), notched_bodies(stems + [comma], Cut {}.nib()))
}

test "a lone upright stroke keeps all its cover" {
  strokes = [hands.through([(500.0, 320.0), (500.0, 350.0)])]
  expect notched_bodies(strokes, Cut {}.nib()) == baseline.bodies_of(strokes)
}

test "no line may be drawn across the middle of a first or last small letter" (cut: Cut) {
  set_time_limit(120s)
  for name in ["in", "anna", "emma", "lil"] {
    strokes = alphabet.plain.print(name).strokes
    bodies = notched_bodies(strokes, cut.nib())
    for whole in baseline.bodies_of(strokes) {
      for x in [whole.left, whole.right] {
        across = Move { from: Dot { x: x - 10, y: 3200 }, to: Dot { x: x + 10, y: 3200 } }
        expect bodies.any(body => not body.is_clear_of(across, cut.nib()))
      }
    }
  }
}
