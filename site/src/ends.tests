import ./hands
import ./pen
import ./samples { Sample }
import ./signature { Flourish, Loose }
import ./vector { at }

fn places(signature: Signature) -> List<(F64, F64)> {
  free_ends(signature).map(end => (end.pose.place.x.round(), end.pose.place.y.round()))
}

test "Amelia's free ends are the foot and the bar of the A, and the tail of the last a" {
  // The bar's other end is among the letters, and the i's dot is too small to count.
  signature = hands.signature_of(Sample.amelia.strokes())
  expect places(signature) == [(193.0, 366.0), (791.0, 341.0), (371.0, 290.0)]
  [foot, tail, _] = free_ends(signature) else panic("there are three")
  expect toward(foot.pose.heading).x < -0.9
  expect toward(tail.pose.heading).x > 0.5 and toward(tail.pose.heading).y < -0.5
}

test "an end that points straight at other ink isn't free" {
  stem = hands.through([(900.0, 250.0), (900.0, 450.0)])
  bar = hands.through([(880.0, 465.0), (920.0, 465.0)])
  expect places(hands.signature_of(hands.capitals() + [stem])).has((900.0, 450.0))
  expect not places(hands.signature_of(hands.capitals() + [stem, bar])).has((900.0, 450.0))
}

test "a flourish uses up its end, and leaves a new one only if it's loose" {
  loose = each(Loose.all)
  var signature = hands.signature_of(Sample.amelia.strokes())
  tail = free_ends(signature)[1].pose.place
  dots = pen.stroke_along([tail, at(900.0, 250.0)]).dots
  expect signature.add(Flourish { rank: :clerk, figure: :spiral, root: :letter, loose, dots })
    is none
  expect not places(signature).has((791.0, 341.0))
  expect places(signature).has((900.0, 250.0)) == (loose != :neither)
}
