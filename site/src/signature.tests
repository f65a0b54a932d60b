import ./dots { Coordinate }

// With this nib, a line that rises to the right is thin, and one that falls to the right is thick.
const slanted = Nib { across: 50, up: 50 }

fn line(places: [(Coordinate, Coordinate)]) -> List<Dot> { places.map(((x, y)) => Dot { x, y }) }

fn flourish_through(places: [(Coordinate, Coordinate)], rank: Rank = :clerk) -> Flourish {
  Flourish { rank, figure: :garland, root: :apart, loose: :neither, dots: line(places) }
}

// One thick stroke comes down out of the letters, and ends well below them.
fn descender() -> Signature {
  letters = Body { left: 0, right: 3000, top: 0, baseline: 600, slope: 0 }
  stroke = Stroke { dots: line([(1000, 0), (1000, 2000)]) }
  Signature { nib: slanted, strokes: [stroke], bodies: [letters], flourishes: [] }
}

test "a hairline may cross a thick stroke, but a thick line may not" {
  var signature = descender()
  expect signature.add(flourish_through([(800, 1000), (1200, 1400)])) == :thick_crosses_thick
  expect signature.flourishes.is_empty()
  expect signature.add(flourish_through([(800, 1400), (1200, 1000)])) is none
  expect signature.flourishes.size == 1
}

test "a thick line may cross a flourish's hairline, but not its thick part" {
  var signature = descender()
  expect signature.add(flourish_through([(4000, 2000), (5000, 1000), (6000, 2000)])) is none
  expect signature.add(flourish_through([(4500, 1000), (4500, 2000)])) is none
  expect signature.add(flourish_through([(5500, 1000), (5500, 2000)])) == :thick_crosses_thick
}

test "a loop can't cross its own thick line with another" {
  thick_twice = line([(4000, 1500), (5000, 1500), (4500, 1000), (4500, 2000)])
  thin_then_thick = line([(4000, 2000), (5000, 1000), (4500, 1000), (4500, 2000)])
  expect descender().objection_to(thick_twice) == :thick_crosses_thick
  expect descender().objection_to(thin_then_thick) is none
}

test "a thick flourish may carry on from the end of a thick stroke" {
  expect descender().objection_to(line([(1000, 2000), (1000, 2500), (1500, 3000)])) is none
}

// A thick stroke with a dot in its middle, and no letters to keep out of.
fn pole() -> Signature {
  stroke = Stroke { dots: line([(0, -300), (0, 0), (0, 300)]) }
  Signature { nib: Nib { across: 57, up: 40 }, strokes: [stroke], bodies: [], flourishes: [] }
}

test "a thick flourish may carry on from either end of a stroke, but not from its middle" {
  expect pole().objection_to(line([(0, 300), (300, 600)])) is none
  expect pole().objection_to(line([(0, -300), (-300, -600)])) is none
  expect pole().objection_to(line([(0, 0), (300, 300)])) == :thick_crosses_thick
  expect pole().objection_to(line([(0, 0), (-300, -300)])) == :thick_crosses_thick
}

test "going back over a stroke isn't carrying on from it, and nor is passing by its end" {
  expect pole().objection_to(line([(0, 300), (0, 100)])) == :thick_crosses_thick
  expect pole().objection_to(line([(-57, 340), (0, 300), (300, 600)])) == :thick_crosses_thick
}

test "a flourish can't set off thickly from the middle of its own thick line" {
  looped = line([(900, 0), (900, 300), (900, 600), (843, 340), (900, 300), (1200, 600)])
  expect pole().objection_to(looped[..5]) is none
  expect pole().objection_to(looped) == :thick_crosses_thick
}

test "an end can be carried on only once, so that flourishes can't make a cross there" {
  var signature = pole()
  expect signature.add(flourish_through([(0, 300), (300, 600)])) is none
  expect signature.add(flourish_through([(0, 300), (-300, 0)])) == :thick_crosses_thick
  expect signature.add(flourish_through([(0, 300), (-57, 340)])) is none
}

test "a flourish that stands apart can be carried on once from each end" {
  var signature = pole()
  expect signature.add(flourish_through([(900, 0), (900, 300), (900, 600)])) is none
  for y in [0, 600] {
    expect signature.add(flourish_through([(900, y), (1200, y)])) is none
    expect signature.add(flourish_through([(900, y), (600, y)])) == :thick_crosses_thick
  }
}

test "not even a hairline may enter the letters" {
  expect descender().objection_to(line([(2000, 900), (2400, 500)])) == :enters_the_letters
}

test "an earlier signing shows only what it had at the time, and the latest can be taken back" {
  var signature = descender()
  first = flourish_through([(0, 3000), (3000, 3000)], rank: :clerk)
  second = flourish_through([(0, 3500), (3000, 3500)], rank: :notary)
  expect signature.rank() == :plain
  expect signature.add(first) is none and signature.add(second) is none
  expect signature.rank() == :notary
  expect signature.flourishes_at(:plain).is_empty()
  expect signature.flourishes_at(:clerk) == [first]
  expect signature.flourishes_at(:emperor) == [first, second]
  signature.take_back()
  expect signature.flourishes == [first]
}

test "a clerk's flourish can't follow a duke's, and the name as written can have none" {
  var signature = descender()
  expect signature.add(flourish_through([(0, 3000), (3000, 3000)], rank: :plain)) == :out_of_turn
  expect signature.add(flourish_through([(0, 3000), (3000, 3000)], rank: :duke)) is none
  expect signature.add(flourish_through([(0, 3500), (3000, 3500)], rank: :clerk)) == :out_of_turn
  expect signature.rank() == :duke and signature.flourishes_at(:duke).size == 1
}

test "taking back removes the whole of one signing each time, until none is left" {
  var signature = descender()
  for i, rank in [Rank.clerk, :clerk, :knight, :knight, :knight] {
    y = 3000 + 100 * i
    expect signature.add(flourish_through([(0, y), (3000, y)], rank: rank)) is none
  }

  for left in [2, 0, 0] {
    signature.take_back()
    expect signature.flourishes.size == left
  }
}
