import ./dots { Dot }
import ./hands

fn straight(rank: Rank, size: Size, y: Int) -> Flourish {
  hands.swash(List.filled_by(size, i => Dot { x: i * 1000, y }), rank: rank)
}

test "the latest signing's flourishes appear in turn, and the earlier ones stay whole" {
  flourishes = [straight(:clerk, 7, 0), straight(:notary, 10, 0), straight(:notary, 30, 0)]
  expect dots_shown(flourishes, :notary, 0.0) == [7, 0, 0]
  expect dots_shown(flourishes, :notary, 0.5) == [7, 10, 10]
  expect dots_shown(flourishes, :notary, 1.0) == [7, 10, 30]
}

test "the camera draws back until a flourish that's wider than the pad fits on it" {
  var signature = hands.signature_of(hands.capitals())
  expect camera_for(signature) == Camera {}
  expect signature.add(straight(:clerk, 21, 5000)) is none

  // The ink is 2000 wide, and has a margin of 84 on each side.
  camera = camera_for(signature)
  expect camera.scale.is_near(1000.0 / 2168.0, 0.0001)
  expect (at(1000.0, 375.0) * camera.scale + camera.shift).distance_to(at(500.0, 310.0)) < 0.01
}
