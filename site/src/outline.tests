const slanted = Nib { across: 40, up: 30 }

test "a downstroke is the band between the nib's two corners" {
  down = [Dot { x: 100, y: 100 }, Dot { x: 100, y: 600 }]
  expect of_stroke(down, slanted) == "M14.0,7.0 14.0,57.0 6.0,63.0 6.0,13.0 Z"
}

test "a line along the nib's slant has no breadth" {
  rising = [Dot { x: 100, y: 400 }, Dot { x: 500, y: 100 }]
  expect of_stroke(rising, slanted) == "M14.0,37.0 54.0,7.0 46.0,13.0 6.0,43.0 Z"
}

test "going back up over a downstroke winds the same way, and so leaves no hole" {
  down_and_up = [Dot { x: 100, y: 100 }, Dot { x: 100, y: 600 }, Dot { x: 100, y: 100 }]
  expect of_stroke(down_and_up, slanted)
    == "M14.0,7.0 14.0,57.0 6.0,63.0 6.0,13.0 ZM6.0,63.0 6.0,13.0 14.0,7.0 14.0,57.0 Z"
}

test "a flourish is finer than the handwriting, lifts off to a point, and grows bolder with rank" {
  down = List.filled_by(101, i => Dot { x: 0, y: min(i, 100) * 100 })
  humble = Flourish { rank: :clerk, figure: :swash, root: :letter, loose: :neither, dots: down }
  corners = of_flourish(humble, slanted, 101).words().list()
  expect [corners[0], corners[50], corners[100]] == ["M4.0,-3.0", "2.9,497.8", "0.6,999.6"]
  expect of_flourish(Flourish { ..humble, rank: :emperor }, slanted, 101).words().list()[50]
    == "4.0,497.0"
}
