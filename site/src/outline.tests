const slanted = Nib { across: 40, up: 30 }

test "a downstroke is the band between the nib's two corners" {
  down = [Dot { x: 100, y: 100 }, Dot { x: 100, y: 600 }]
  expect of_stroke(down, slanted) == "M14.0,7.0 14.0,57.0 6.0,63.0 6.0,13.0 Z"
}

test "a line along the nib's slant has no breadth" {
  rising = [Dot { x: 100, y: 400 }, Dot { x: 500, y: 100 }]
  expect of_stroke(rising, slanted) == "M14.0,37.0 54.0,7.0 46.0,13.0 6.0,43.0 Z"
}

test "going back up over a downstroke winds the same way, and so leaves no hole" {
  down_and_up = [Dot { x: 100, y: 100 }, Dot { x: 100, y: 600 }, Dot { x: 100, y: 100 }]
  expect of_stroke(down_and_up, slanted)
    == "M14.0,7.0 14.0,57.0 6.0,63.0 6.0,13.0 ZM6.0,63.0 6.0,13.0 14.0,7.0 14.0,57.0 Z"
}
