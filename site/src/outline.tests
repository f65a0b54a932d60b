import ./hands
import ./inspector
import ./ranks { Rank }
import ./signature { Root }
import ./vector

const slanted = Nib { across: 40, up: 30 }

test "a downstroke is the band between the nib's two corners" {
  down = [Dot { x: 100, y: 100 }, Dot { x: 100, y: 600 }]
  expect of_stroke(down, slanted) == "M14.0,7.0 14.0,57.0 6.0,63.0 6.0,13.0 Z"
}

test "a line along the nib's slant has no breadth" {
  rising = [Dot { x: 100, y: 400 }, Dot { x: 500, y: 100 }]
  expect of_stroke(rising, slanted) == "M14.0,37.0 54.0,7.0 46.0,13.0 6.0,43.0 Z"
}

test "going back up over a downstroke winds the same way, and so leaves no hole" {
  down_and_up = [Dot { x: 100, y: 100 }, Dot { x: 100, y: 600 }, Dot { x: 100, y: 100 }]
  expect of_stroke(down_and_up, slanted)
    == "M14.0,7.0 14.0,57.0 6.0,63.0 6.0,13.0 ZM6.0,63.0 6.0,13.0 14.0,7.0 14.0,57.0 Z"
}

test "a flourish is finer than the handwriting, lifts off to a point, and grows bolder with rank" {
  down = List.filled_by(101, i => Dot { x: 0, y: min(i, 100) * 100 })
  humble = hands.swash(down, root: :letter)
  corners = of_flourish(humble, slanted, 101).words().list()
  expect [corners[0], corners[50], corners[100]] == ["M4.0,-3.0", "2.9,497.8", "0.6,999.6"]
  expect of_flourish(Flourish { ..humble, rank: :emperor }, slanted, 101).words().list()[50]
    == "4.0,497.0"
}

test "a flourish's shapes follow its dots in turn, and reach no further than the nib does" (
  places: [(i8, i8); 4],
  nib: Nib,
  rank: Rank,
  root: Root,
) {
  // It's long enough for the pen to settle to its full weight.
  dots = List.filled_by(60, i => Dot {
    x: Int(places[i / 15].0) * (i % 15),
    y: Int(places[i / 15].1) * i,
  })

  flourish = hands.swash(dots, rank: rank, root: root)
  corner = vector.at(F64(nib.across), -F64(nib.up)) / 10.0
  var first = 0
  for shape in inspector.shapes_in(of_flourish(flourish, nib, dots.size)) {
    // A shape goes out along one side of the line, and comes back along the other.
    for i in 0..shape.size / 2 {
      (out, back) = (shape[i], shape[shape.size - 1 - i])
      expect ((out + back) / 2.0).distance_to(vector.of_dot(dots[first + i])) < 0.001
      reach = (out - back) / 2.0
      expect reach.length() <= corner.length() + 0.001
      expect reach.cross(corner).abs() <= 0.071 * corner.length()
    }

    first += shape.size / 2 - 1
  }

  expect first == dots.size - 1
}
