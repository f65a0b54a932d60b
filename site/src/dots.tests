fn move(x1: Coordinate, y1: Coordinate, x2: Coordinate, y2: Coordinate) -> Move {
  Move { from: Dot { x: x1, y: y1 }, to: Dot { x: x2, y: y2 } }
}

test "two moves meet in an X, a T or an overlap" {
  expect move(0, 0, 10, 10).meets(move(0, 10, 10, 0))
  expect move(5, 9, 5, 0).meets(move(0, 0, 10, 0))
  expect move(4, 0, 20, 0).meets(move(0, 0, 10, 0))
}

test "moves that stop short, run side by side or lie end to end don't meet" {
  expect not move(0, 0, 4, 4).meets(move(0, 10, 10, 0))
  expect not move(0, 1, 10, 11).meets(move(0, 0, 10, 10))
  expect not move(11, 0, 20, 0).meets(move(0, 0, 10, 0))
}

test "a move carries on from where another stops, unless it goes straight back over it" {
  before = move(0, 0, 10, 10)
  expect move(10, 10, 20, 20).carries_on(before) and move(10, 10, 0, 1).carries_on(before)
  expect move(0, 0, -5, -9).carries_on(before.reversed())
  expect not move(10, 10, 5, 5).carries_on(before) and not move(10, 10, -5, -5).carries_on(before)
}

test "running into an end isn't carrying on from it" {
  expect not move(20, 15, 10, 10).carries_on(move(0, 0, 10, 10))
  expect move(20, 15, 10, 10).meets(move(0, 0, 10, 10))
}
