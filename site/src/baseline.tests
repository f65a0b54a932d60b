import ./alphabet { Hand, italic, plain, tall, unsteady }
import ./hands
import ./samples { Sample }

// Whether the body's top and baseline are near these heights, in the pad's middle.
fn lies_between(body: Body, top: F64, bottom: F64, within: F64 = 5.0) -> Bool {
  drop = F64(body.slope) / 2.0
  (F64(body.top) / 10.0 + drop).is_near(top, within)
    and (F64(body.baseline) / 10.0 + drop).is_near(bottom, within)
}

test "the body is the small letters, without the capitals, tall letters or tails" {
  // The samples stand on y = 360, and their small letters are 64 high.
  [body] = bodies_of(each(Sample.all).strokes()) else panic("a sample is one line")
  expect body.slope == 0
  expect lies_between(body, 296.0, 360.0)
}

test "the body reaches from the first letter to the last, but for the pen's way out" {
  // The A's leg leaves the baseline near 245, the last a's stem is at 760, and its tail ends
  // at 792.
  body = bodies_of(Sample.amelia.strokes())[0]
  expect 2350 < body.left < 2550 and 7700 < body.right < 7850
}

test "the baseline follows writing that runs uphill" {
  [body] = bodies_of(hands.uphill()) else panic("it's one line")
  expect -160 <= body.slope <= -140
  expect lies_between(body, 296.0, 360.0)
}

test "each line of writing has its own body" {
  [upper, lower] =
    bodies_of(hands.two_lines()).sorted_by(body => body.top) else panic("it's two lines")
  expect lies_between(upper, 176.0, 240.0) and lies_between(lower, 376.0, 440.0)
}

test "block capitals are body from top to bottom" {
  [body] = bodies_of(hands.capitals()) else panic("it's one line")
  expect lies_between(body, 250.0, 350.0)
}

test "even a level dash has a body, and blank paper has none" {
  [body] = bodies_of([hands.through([(400.0, 300.0), (600.0, 300.0)])]) else panic("it's one line")
  expect body.top < 3000 <= body.baseline and body.left < 4300 and body.right > 5700
  expect bodies_of([]).is_empty()
}

// How far the furthest of these places is from every body. The first and last 21 points of a line
// are the pen's way in and out, which a body needn't hold.
fn furthest_outside(places: [Vector], bodies: [Body]) -> F64 {
  distances = places.map(
    place => bodies
        .map(body => {
          y = place.y - F64(body.slope) / 1000.0 * place.x
          up_or_down = max(F64(body.top) / 10.0 - y, y - F64(body.baseline) / 10.0)
          sideways = max(F64(body.left) / 10.0 - place.x, place.x - F64(body.right) / 10.0)
          max(0.0, max(up_or_down, sideways - 21.0))
        })
        .min()
      else panic("there's no body")
  )
  distances.max() else panic("there are no small letters")
}

// The bodies that flourishes keep out of with the broadest nib, which cuts the largest notches.
fn guarded(strokes: [Stroke]) -> List<Body> {
  hands.signature_of(strokes, breadth: 19, degrees: 45).bodies
}

// Whether a small letter sticks out of the bodies by more than a quarter of its height.
fn is_missed(name: Str, hand: Hand) -> Bool {
  printed = hand.print(name)
  furthest_outside(printed.small, guarded(printed.strokes)) > hand.size / 4.0
}

test "the foot of an L that lies along the slope isn't taken for the body" {
  [body] = bodies_of(hands.li()) else panic("it's one line")
  expect body.top <= 2540 and 3340 <= body.baseline <= 3520 and body.slope == 0
  expect body.left <= 4000 and body.right >= 5300
}

test "a bar that trembles along a ruled line isn't taken for the body" {
  bar = hands.through(List.filled_by(40, i => (290.0 + 9.0 * F64(i), 399.0 + F64(i % 2) * 3.0)))
  expect lies_between(bodies_of(hands.capitals() + [bar])[0], 250.0, 350.0)
}

test "printed names have their small letters in the body, in any hand and on any slope" {
  set_time_limit(120s)
  hand = Hand {
    ..each(plain, tall, italic, unsteady),
    slope: each(-0.2, -0.12, -0.05, 0.0, 0.06, 0.12),
  }

  names = "Li Ed Liz Al Jo Ty Kit Eve Max Lily Will Pip Meg Ivy Flo Amy Anna Peggy Philip Margaret"
  expect names.words().list().filter(name => is_missed(name, hand)) == []
}

test "so does every capital with every small letter" {
  set_time_limit(120s)
  hand = Hand { ..each(plain, tall, italic, unsteady), slope: each(-0.12, 0.12) }
  small = "abcdefghijklmnopqrstuvwxyz".chars.list()
  names =
    "ABCDEFGHIJKLMNOPQRSTUVWXYZ".chars.list().flat_map(first => small.map(it => "{first}{it}"))
  expect names.filter(name => is_missed(name, hand)) == []
}

// Whether the body is the band of this size and slope that stands on (500, `baseline`), to within a
// quarter of the size. It has to be that close in the middle, and fall no further short at the
// ends.
fn fits(body: Body, baseline: F64, size: F64, slope: F64) -> Bool {
  ends = [F64(body.left) / 10.0, F64(body.right) / 10.0]
  band = ends.flat_map(x => [0.0, size].map(up => at(x, baseline + slope * (x - 500.0) - up)))
  lies_between(body, baseline - size, baseline, within: size / 4.0)
    and furthest_outside(band, [body]) <= size / 4.0
}

test "a printed name that's mostly small letters has a body that's no taller than they are" {
  hand = Hand { ..each(plain, tall, italic), slope: each(-0.12, 0.0, 0.12) }
  [body] = bodies_of(hand.print(each("Marianne", "Susanna")).strokes) else panic("it's one line")
  expect fits(body, hand.baseline, hand.size, hand.slope)
}

test "a short line has a body too, above or below a longer one" {
  set_time_limit(120s)
  hand = Hand { size: each(30.0, 60.0), slope: each(-0.12, 0.0, 0.06) }
  for first in ["i", "Li", "Kit", "Peggy"] {
    for second in ["i", "Ed", "Kit", "William"] {
      upper = Hand { ..hand, baseline: 200.0 }.print(first)
      lower = Hand { ..hand, baseline: 200.0 + 3.0 * hand.size }.print(second)
      bodies = guarded(upper.strokes + lower.strokes)
      expect furthest_outside(upper.small + lower.small, bodies) <= hand.size / 4.0
    }
  }
}

test "joined-up writing is found at any size and on any slope" {
  (scale, slope) = (each(0.4, 0.7, 1.1), each(-0.3, -0.1, 0.04, 0.2))
  strokes = hands.moved(each(Sample.all).strokes(), place => {
    from_middle = (place - at(500.0, 360.0)) * scale
    at(500.0 + from_middle.x, 360.0 + from_middle.y + slope * from_middle.x)
  })

  [body] = bodies_of(strokes) else panic("it's one line")
  expect fits(body, 360.0, 64.0 * scale, slope)
}

test "the arm of a capital isn't a line of its own" {
  expect bodies_of(each(plain, tall).print(each("Karen", "Yvonne")).strokes).size == 1
}

test "no flourish may be drawn through a short name that's just above a joined-up one" {
  upper = Hand { size: 32.0, baseline: 280.0 }.print("Li")
  signature = hands.signature_of(upper.strokes + hands.half_size(:henry))
  through_the_i = hands.through([(495.0, 272.0), (540.0, 242.0)])
  expect signature.objection_to(through_the_i.dots) == :enters_the_letters
}

test "a short name has a body wherever it stands, over or under a joined-up one" {
  set_time_limit(120s)
  joined = hands.half_size(each(Sample.all))
  baseline = 360.0 + 32.0 * each(-3.0, -2.6, -2.3, 2.3, 2.6, 3.0)
  for name in ["i", "Li", "Jo", "Ty", "Ed", "Al", "Kit"] {
    for middle in [380.0, 440.0, 500.0, 560.0, 620.0] {
      short = Hand { size: 32.0, middle, baseline }.print(name)
      expect furthest_outside(short.small, guarded(joined + short.strokes)) <= 8.0
    }
  }
}

test "a surname that's written below and to the right doesn't tilt the baseline" {
  first = Hand { size: 50.0, middle: 300.0, baseline: 200.0 }.print("Anna")
  second = Hand { size: 50.0, middle: 650.0, baseline: 300.0 }.print("Moore")
  bodies = bodies_of(first.strokes + second.strokes)
  expect bodies[0].slope == bodies_of(second.strokes)[0].slope
  expect furthest_outside(first.small + second.small, bodies) <= 50.0 / 4.0
}

test "no flourish may be drawn through a surname that has slipped below the line" {
  surname = Hand { size: 32.0, middle: 800.0, baseline: 392.0 }.print("Ed")
  signature = hands.signature_of(hands.half_size(:lady_jane) + surname.strokes)
  through_the_d = hands.through([(795.0, 404.0), (825.0, 383.0)])
  expect signature.objection_to(through_the_d.dots) == :enters_the_letters
}

test "two words both have their small letters in a body, however far out of line they are" {
  set_time_limit(120s)
  drop = 32.0 * each(-3.0, -2.0, -1.0, -0.6, -0.3, 0.0, 0.3, 0.6, 1.0, 2.0, 3.0)
  for first in ["Anna", "Margaret", "Jo", "Philip"] {
    for second in ["Moore", "Ed", "Smith", "Green"] {
      left = Hand { size: 32.0, middle: 280.0 }.print(first)
      right = Hand { size: 32.0, middle: 600.0, baseline: 350.0 + drop }.print(second)
      bodies = guarded(left.strokes + right.strokes)
      expect furthest_outside(left.small + right.small, bodies) <= 8.0
    }
  }
}

test "words that are well out of line each have a body that lies as they do" {
  slope = each(-0.1, 0.0, 0.1)
  drop = 32.0 * each(-4.0, -3.0, 3.0, 4.0) + slope * 320.0
  left = Hand { size: 32.0, slope, middle: 280.0 }.print(each("Marianne", "Susanna"))
  right = Hand { size: 32.0, slope, middle: 600.0, baseline: 350.0 + drop }.print("Emerson")
  bodies = bodies_of(left.strokes + right.strokes)
  expect bodies.size == 2 and bodies.all(body => (F64(body.slope) / 1000.0).is_near(slope, 0.05))
}

test "a second word that's in line, or a full stop, doesn't make the body any taller" {
  first = Hand { size: 40.0, middle: 300.0 }.print("Marianne").strokes
  stop = hands.through([(600.0, 345.0), (603.0, 351.0)])
  words = ["Peggy", "Li", "Smith"].map(it => Hand { size: 40.0, middle: 650.0 }.print(it).strokes)
  after: List<Stroke> = each([stop], words[0], words[1], words[2])
  [body] = bodies_of(first + after) else panic("it's one line")
  expect fits(body, 350.0, 40.0, 0.0)
}

test "two lines that are written without lifting the pen each have a body" {
  bodies = bodies_of(hands.unlifted(:amelia, :amelia, 112.0)).sorted_by(body => body.top)
  expect bodies.size == 2
  expect lies_between(bodies[0], 328.0, 360.0) and lies_between(bodies[1], 440.0, 472.0)
}

test "lifting the pen between two lines makes no difference to whether their letters are covered" {
  (first, second) = (each(Sample.all), each(Sample.all))
  drop = 32.0 * each(-3.5, 2.5, 3.5, 5.0)
  strokes = hands.unlifted(first, second, drop)

  // At half size, every sample has small letters from 400 to 610, between the heights 328 and 360.
  corners = [at(400.0, 328.0), at(610.0, 328.0), at(610.0, 360.0), at(400.0, 360.0)]
  letters = corners + corners.map(corner => corner + at(0.0, drop))
  expect furthest_outside(letters, bodies_of(strokes)) <= 8.0
}

test "a body isn't widened past the ink of a word that's shorter than it" {
  low = hands.through([(39.0, 74.4), (39.0, 69.6), (39.0, 153.6), (39.0, 74.4)])
  high = hands.through([(0.0, 0.0), (0.0, 36.0), (0.0, 0.0)])
  [body] = bodies_of([low, high]) else panic("it's one line")
  expect lies_between(body, 0.0, 153.6)
}
