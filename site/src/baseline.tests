import ./hands
import ./samples { Sample }

// Whether the body's top and baseline are within 5 points of these heights, in the pad's middle.
fn lies_between(body: Body, top: F64, bottom: F64) -> Bool {
  drop = F64(body.slope) / 2.0
  (F64(body.top) / 10.0 + drop).is_near(top, 5.0)
    and (F64(body.baseline) / 10.0 + drop).is_near(bottom, 5.0)
}

test "the body is the small letters, without the capitals, tall letters or tails" {
  // The samples stand on y = 360, and their small letters are 64 high.
  [body] = bodies_of(each(Sample.all).strokes()) else panic("a sample is one line")
  expect body.slope == 0
  expect lies_between(body, 296.0, 360.0)
}

test "the body reaches from the first letter to the last, but for the pen's way out" {
  // The A's leg leaves the baseline near 245, the last a's stem is at 760, and its tail ends
  // at 792.
  body = bodies_of(Sample.amelia.strokes())[0]
  expect 2350 < body.left < 2550 and 7700 < body.right < 7850
}

test "the baseline follows writing that runs uphill" {
  [body] = bodies_of(hands.uphill()) else panic("it's one line")
  expect -160 <= body.slope <= -140
  expect lies_between(body, 296.0, 360.0)
}

test "each line of writing has its own body" {
  [upper, lower] =
    bodies_of(hands.two_lines()).sorted_by(body => body.top) else panic("it's two lines")
  expect lies_between(upper, 176.0, 240.0) and lies_between(lower, 376.0, 440.0)
}

test "block capitals are body from top to bottom" {
  [body] = bodies_of(hands.capitals()) else panic("it's one line")
  expect lies_between(body, 250.0, 350.0)
}

test "even a level dash has a body, and blank paper has none" {
  [body] = bodies_of([hands.through([(400.0, 300.0), (600.0, 300.0)])]) else panic("it's one line")
  expect body.top < 3000 <= body.baseline and body.left < 4300 and body.right > 5700
  expect bodies_of([]).is_empty()
}
