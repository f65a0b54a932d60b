fn turning(curve: [Vector]) -> F64 {
  var total = 0.0
  for i in 2..curve.size {
    total += within_half_turn(pose_at_end(curve[..i + 1]).heading - pose_at_end(curve[..i]).heading)
  }

  total
}

test "a curl sets off the way the pen was going, and winds the way it's told" {
  spin = each(1.0, -1.0)
  from = Pose { place: at(2.0, 1.0), heading: -0.8 }
  curve =
    [from.place] + Curl { reach: 2.0, bow: 0.0, radius: 1.0, turns: 2.0, spin }.drawn_from(from)
  expect pose_at_end(curve[..2]).heading.is_near(-0.8, 0.01)

  // That's a radian on the way there, and then the two turns.
  expect turning(curve).is_near(spin * (1.0 + 4.0 * pi), 0.35)
}

test "a swing leaves and arrives without a corner" (leaving: u8, arriving: u8) {
  from = Pose { place: at(0.0, 0.0), heading: F64(leaving) / 40.0 }
  to = Pose { place: at(5.0, 2.0), heading: F64(arriving) / 40.0 }
  between = swing(from, to) else return
  expect within_half_turn((between[0] - from.place).angle() - from.heading).abs() < 0.35
  expect within_half_turn(pose_at_end(between + [to.place]).heading - to.heading).abs() < 0.35
}

test "a swing turns back on itself to reach the line below" {
  from = Pose { place: at(0.0, 0.0), heading: 0.0 }
  between = swing(from, Pose { place: at(0.0, 2.0), heading: pi }) else panic("it's half an oval")
  expect between.map(place => place.x).max()?.is_near(oval, 0.01) == true
}
