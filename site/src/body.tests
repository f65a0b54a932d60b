const broad = Nib { across: 60, up: 40 }
const level = Body { left: 0, right: 5000, top: 1000, baseline: 1600, slope: 0 }

fn move(x1: Coordinate, y1: Coordinate, x2: Coordinate, y2: Coordinate) -> Move {
  Move { from: Dot { x: x1, y: y1 }, to: Dot { x: x2, y: y2 } }
}

test "the nib's corners have to stay out, and not just its middle" {
  expect level.is_clear_of(move(100, 1649, 900, 1649), broad)
  expect not level.is_clear_of(move(100, 1648, 900, 1648), broad)
  expect level.is_clear_of(move(5069, 1200, 5069, 1300), broad)
  expect not level.is_clear_of(move(5068, 1200, 5069, 1300), broad)
}

test "a move can't jump right over the body" {
  expect not level.is_clear_of(move(2000, 0, 2000, 3000), broad)
}

test "the body follows writing that runs uphill" {
  uphill = Body { ..level, slope: -200 }
  expect uphill.is_clear_of(move(4000, 1200, 4100, 1200), broad)
  expect not uphill.is_clear_of(move(4000, 500, 4100, 500), broad)
}
