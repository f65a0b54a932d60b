import ./alphabet { Hand }
import ./crowd { Script }
import ./hands
import ./inspector
import ./samples { Sample }
import ./signature { Stroke }
import ./stationery { Cut, Slant }
import ./vector { at }

// Signs all the way up, and checks every rule on the way.
fn crowned(take signature: Signature, seed: Int) -> Signature {
  for rank in Rank.all[1..] {
    before = copy signature
    _ = sign(edit signature, seed + Int(rank))
    expect signature.rank() == rank
    expect signature.strokes == before.strokes
    expect signature.flourishes_at(before.rank()) == before.flourishes

    // The handwriting may have no free end, but after that the scribe has its own to carry on.
    extensions = inspector.extensions(before, signature)
    expect rank == :clerk or not extensions.is_empty()
    for flourish in extensions { expect inspector.sharpest_turn_into(flourish, before) < 22.0 }
  }

  expect inspector.blots(signature) == 0 and inspector.trespasses(signature) == 0
  for stroke in signature.strokes { expect inspector.crossings(stroke, signature) == 0 }
  signature
}

fn ink_of(flourishes: [Flourish], frame: Frame) -> List<vector.Vector> {
  flourishes.flat_map(flourish => frame.curve_of(flourish.dots))
}

test "a sample name rises to emperor, in balance, carrying on from a free end at every rank" {
  set_time_limit(120s)
  signature = crowned(hands.signature_of(each(Sample.all).strokes()), 7)
  for rank in Rank.all[1..] {
    expect signature.flourishes.any(it => it.rank == rank and it.root != :apart)
  }

  // Every sample has small letters from 300 to 720, between the heights 296 and 360.
  letters = [at(300.0, 298.0), at(720.0, 298.0), at(720.0, 358.0), at(300.0, 358.0)]
  expect inspector.trespasses_on(letters, signature) == 0

  ink = ink_of(signature.flourishes, Frame(signature))
  expect (ink.sum(place => place.x) / F64(ink.size)).abs() < 0.5
}

test "a clerk's underline runs under the name, from one of its free ends" {
  var signature = hands.signature_of(each(Sample.all).strokes())
  starts = ends.free_ends(signature).map(end => end.pose.place.to_dot())
  _ = sign(edit signature, each(1, 2, 3))
  [underline] = signature.flourishes else panic("a clerk has one flourish")
  expect starts.has(underline.dots[0])
  frame = Frame(signature)
  below = vector.bounds_of(ink_of([underline], frame).filter(place => place.y > 0.5))
  expect below.low.x < 0.0 < below.high.x and below.width() > frame.span / 2.0
}

test "awkward handwriting rises to emperor too" {
  set_time_limit(120s)
  dab = [hands.through([(500.0, 300.0), (502.0, 304.0)])]
  dash = [hands.through([(0.0, 620.0), (1000.0, 620.0)])]
  pole = [hands.through([(0.0, 0.0), (0.0, 620.0)])]
  strokes: List<Stroke> = each(hands.uphill(), hands.two_lines(), hands.capitals(), dab, dash, pole)
  _ = crowned(hands.signature_of(strokes), 11)
}

test "a short printed name on a slope is signed round where its small letters really are" {
  set_time_limit(120s)
  name = each("Li", "Ed", "Liz", "Al")
  hand = Hand { ..alphabet.tall, slope: each(-0.12, 0.06) }
  signature = crowned(hands.signature_of(hand.print(name).strokes), 3)
  expect inspector.trespasses_on(hand.heart_of(name), signature) == 0
}

test "a printed name has an end to carry on at every later rank, in any hand" {
  set_time_limit(120s)
  hand = each(alphabet.plain, alphabet.italic, alphabet.unsteady)
  name = each("O", "Bob", "OTTO", "Ivy", "Vera", "Mary Jones")
  _ = crowned(hands.signature_of(hand.print(name).strokes), 5)
}

test "Li's clerk begins a flourish at the end of a stroke, and none runs across the i" {
  written = hands.signature_of(hands.li())
  var signature = copy written
  _ = sign(edit signature, each(1..=5))
  expect not inspector.extensions(written, signature).is_empty()
  expect inspector.crossings(signature.strokes[1], signature) == 0
}

test "short printed names are carried on from the handwriting, and then at every rank" {
  set_time_limit(120s)
  name = each("Ed", "Bill", "Kit", "Al", "Anna", "Will Hall")
  written = hands.signature_of(alphabet.plain.print(name).strokes)
  expect inspector.extensions(written, crowned(written, 1)).any(it => it.rank == :clerk)
}

// `crowned` allows no later rank to miss, so the clerk's is the rate for all eight.
test "at most one ordinary name in twenty has a clerk who extends no end of the handwriting" {
  set_time_limit(120s)
  script = each(Script.all)
  var missed = 0
  for number in 0..160 {
    written = crowd.member(script, number)
    var signature = copy written
    _ = sign(edit signature, number)
    if inspector.extensions(written, signature).is_empty() { missed += 1 }
  }

  expect missed <= 160 / 20
}

test "ordinary names, printed or joined, rise to emperor" {
  set_time_limit(120s)
  number = 7 * each(0..12)
  _ = crowned(crowd.member(each(Script.all), number), number)
}

test "no flourish may be drawn through the i of Li, or between it and the L" {
  signature = hands.signature_of(hands.li())
  for line in [[(490.0, 322.0), (570.0, 266.0)], [(450.0, 290.0), (500.0, 290.0)]] {
    expect signature.objection_to(hands.through(line).dots) == :enters_the_letters
  }
}

test "the scribe draws nothing across the tip of a last letter, though the rules allow it" {
  // The tail of Amelia's last a runs from the body's edge at 775 to (791, 341).
  signature = hands.signature_of(Sample.amelia.strokes())
  across = hands.through([(784.0, 343.0), (800.0, 365.0)]).dots
  onward = hands.through([(791.0, 340.8), (820.0, 310.0)]).dots
  expect signature.objection_to(across) is none and runs_across(across, signature.strokes)
  expect not runs_across(onward, signature.strokes)
}

test "the rules hold for the narrowest and the broadest nib, at either extreme of slant" {
  set_time_limit(120s)
  (breadth, degrees) = (each(9, 19), each(25, 45))
  _ = crowned(hands.signature_of(Sample.henry.strokes(), breadth: breadth, degrees: degrees), 5)
}

test "a name that runs downhill rises to emperor with the steepest nib" {
  set_time_limit(120s)
  _ = crowned(hands.signature_of(hands.tilted(:amelia, 21), degrees: 45), 0)
}

test "every rank gets all its own ornaments, however the writing slopes and the nib is held" {
  set_time_limit(120s)
  strokes = hands.tilted(:amelia, each(-21, -10, 10, 21))
  signature = crowned(hands.signature_of(strokes, degrees: each(Slant.all).degrees), 0)
  for rank in Rank.all {
    // A spiral is only added where there's room to spare.
    for ornament in ornaments.due_to(rank).filter(it => it.figure != :spiral) {
      count = signature.flourishes.count(it => it.rank == rank and it.figure == ornament.figure)
      expect count == if ornament.is_paired { 2 } else { 1 }
    }
  }
}

type Tilt = Int where -45 <= it <= 45

test "any name rises to emperor, at any tilt and with any nib" (
  sample: Sample,
  tilt: Tilt,
  cut: Cut,
  seed: u8,
) {
  set_time_limit(120s)
  _ = crowned(Signature(cut.nib(), hands.tilted(sample, tilt)), seed)
}

test "any scribble can be signed" (first: [(u8, u8); 5], second: [(u8, u8); 3], seed: u8) {
  set_time_limit(120s)
  lines: List<List<(u8, u8)>> = [first, second]
  strokes = lines.map(line => hands.through(line.map(((x, y)) => (F64(x) * 3.9, F64(y) * 2.4))))
  var signature = hands.signature_of(strokes)
  _ = sign(edit signature, seed)
  expect signature.rank() == :clerk
  expect inspector.blots(signature) == 0 and inspector.trespasses(signature) == 0
}

test "blank paper can't be signed" {
  var signature = hands.signature_of([])
  expect sign(edit signature, 1).is_empty() and signature.flourishes.is_empty()
}
