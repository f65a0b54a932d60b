fn move(x1: Coordinate, y1: Coordinate, x2: Coordinate, y2: Coordinate) -> Move {
  Move { from: Dot { x: x1, y: y1 }, to: Dot { x: x2, y: y2 } }
}

test "two moves cross in an X, a T or an overlap" {
  expect move(0, 0, 10, 10).crosses(move(0, 10, 10, 0))
  expect move(5, 9, 5, 0).crosses(move(0, 0, 10, 0))
  expect move(4, 0, 20, 0).crosses(move(0, 0, 10, 0))
}

test "moves that stop short, run side by side or lie end to end don't meet" {
  expect not move(0, 0, 4, 4).meets(move(0, 10, 10, 0))
  expect not move(0, 1, 10, 11).meets(move(0, 0, 10, 10))
  expect not move(11, 0, 20, 0).meets(move(0, 0, 10, 0))
}

test "carrying on from either end of a move isn't crossing it, but running into an end is" {
  expect not move(10, 10, 20, 15).crosses(move(0, 0, 10, 10))
  expect not move(0, 0, -5, -9).crosses(move(0, 0, 10, 10))
  expect move(20, 15, 10, 10).crosses(move(0, 0, 10, 10))
}
