import ./dots { Coordinate, Dot }

fn is_thick_toward(x: Coordinate, y: Coordinate) -> Bool {
  Nib { across: 50, up: 50 }.is_thick(Move { from: Dot { x: 0, y: 0 }, to: Dot { x, y } })
}

test "a line along the nib's slant is thin, and one across it is thick" {
  expect not is_thick_toward(40, -40) and not is_thick_toward(-40, 40)
  expect is_thick_toward(40, 40) and is_thick_toward(-40, -40)
}

test "a line turns thick 30° either side of the slant" {
  // These rise at 14°, 16°, 74° and 76°, and the nib is at 45°.
  expect is_thick_toward(970, -242) and not is_thick_toward(961, -276)
  expect not is_thick_toward(276, -961) and is_thick_toward(242, -970)
}
