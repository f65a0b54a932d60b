import ./dots { Dot }

test "a stroke begins and ends where the pen did" (moves: List<(u8, u8)>) {
  var trail = Trail(1, at(300.0, 300.0))
  for (x, y) in moves { trail.reach(at(F64(x), F64(y))) }
  trail.reach(at(500.0, 400.0))
  expect trail.stroke().dots.first() == Dot { x: 3000, y: 3000 }
  expect trail.stroke().dots.last() == Dot { x: 5000, y: 4000 }
}

test "a tap leaves a dab of ink, even from a shaky hand" {
  var trail = Trail(1, at(100.0, 100.0))
  trail.reach(at(101.0, 99.0))
  expect trail.stroke().dots.first() == Dot { x: 985, y: 975 }
  expect trail.stroke().dots.last() == Dot { x: 1015, y: 1025 }
}

test "a pen that runs off the pad stops at its edge" {
  var trail = Trail(1, at(900.0, 100.0))
  trail.reach(at(5000.0, -70.0))
  expect trail.stroke().dots.last() == Dot { x: 10_000, y: 0 }
}

expect cut_nib(20, 30) == Nib { across: 87, up: 50 }
