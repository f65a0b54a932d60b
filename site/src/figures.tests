import ./dots { move_to }

fn crossings(curve: [Vector]) -> Int {
  line = curve.map(place => (place * 100.0).to_dot())
  var count = 0
  for later in 1..line.size {
    for earlier in 1..later - 1 {
      if move_to(line, later).meets(move_to(line, earlier)) { count += 1 }
    }
  }

  count
}

test "a row has as many loops as were asked for, standing or hanging" {
  (count, height) = (each(1, 3, 6), each(1.3, -1.3))
  row = loops(count, height, 1.4)
  expect crossings(row) == count
  expect row.all(place => place.y * height <= 0.0)
  expect row[0].x.is_near(-row[row.size - 1].x, 0.05)
}

test "a knot loops at each turn, and narrows on its way down" {
  tied = knot(4, 8.0, 0.8)
  expect crossings(tied) >= 4
  expect tied[32].x > -tied[96].x > tied[160].x > -tied[224].x > 0.0
  expect tied[256].y.is_near(3.2, 0.001)
}

test "an arch keeps its middle and drops its ends" {
  [left, middle, right] = arched([at(-pi, 0.0), at(0.0, 0.0), at(pi, 0.0)], 2.0) else panic("three")
  expect left.distance_to(at(-2.0, 2.0)) < 0.001 and right.distance_to(at(2.0, 2.0)) < 0.001
  expect middle.length() < 0.001
}
