fn with_a_line(is_letter: Bool) -> Space {
  var space = Space()
  space.mark([at(-3.0, 0.0), at(3.0, 0.0)], is_letter)
  space
}

const across = [at(0.0, -1.0), at(0.0, 1.0)]
const beside = [at(-1.0, 0.2), at(1.0, 0.2)]

test "open paper costs nothing, a clean crossing a little, and running alongside a lot" {
  space = with_a_line(false)
  expect space.crowding([at(-1.0, 1.0), at(1.0, 1.0)]) == 0.0
  expect 0.0 < 5.0 * space.crowding(across) < space.crowding(beside)
}

test "crossing the handwriting costs more than crossing a flourish" {
  expect with_a_line(true).crowding(across) > 2.0 * with_a_line(false).crowding(across)
}

test "there's room once a curve has moved well off the ink, even off the map" {
  space = with_a_line(false)
  expect not space.has_room_for(beside, at(0.0, 0.0))
  expect space.has_room_for(beside, at(0.0, 0.5)) and space.has_room_for(beside, at(0.0, 500.0))
}

test "a hairpin crowds itself, and a wide turn doesn't" {
  expect self_crowding([at(0.0, 0.0), at(4.0, 0.0), at(4.0, 0.1), at(0.0, 0.1)]) > 5.0
  expect self_crowding([at(0.0, 0.0), at(4.0, 0.0), at(4.0, 1.0), at(0.0, 1.0)]) == 0.0
}
