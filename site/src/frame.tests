import ./hands

test "in its own frame, a name that runs uphill is level and centered" {
  signature = hands.signature_of(hands.uphill())
  frame = Frame(signature)
  [_, _, right, left] =
    baseline.corners(signature.bodies[0]).map(it => frame.place_of(it)) else panic("four")
  expect left.y.is_near(right.y, 0.001) and left.y.is_near(0.5, 0.1)
  ink = vector.bounds_of(signature.strokes.flat_map(stroke => frame.curve_of(stroke.dots)))
  expect ink.middle().x.abs() < 0.001 and ink.width().is_near(frame.span, 0.001)
}

test "a curve that starts at a dot comes back to the paper at that very dot" {
  signature = hands.signature_of(hands.uphill())
  frame = Frame(signature)
  for stroke in signature.strokes {
    expect frame.dots_of(frame.curve_of(stroke.dots)).first() == stroke.dots.first()
  }
}
