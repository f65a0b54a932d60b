import ./alphabet { Hand }
import ./hands
import ./inspector
import ./samples { Sample }

test "a last letter's foot is found, but not a first letter's, a tail or a joined letter's exit" {
  anna = feet_of(alphabet.plain.print("Anna").strokes)
  expect anna.has(Dot { x: 6200, y: 3500 }) and anna.all(dot => dot.x > 4900)
  expect feet_of(alphabet.plain.print("Anthony").strokes).all(dot => dot.y < 3600)
  expect feet_of(each(Sample.all).strokes()).is_empty()
}

test "no signing of a printed name drops from its last letter's foot" {
  set_time_limit(120s)
  hand = each(alphabet.plain, alphabet.unsteady, Hand { lean: 0.25, slope: -0.1 })
  strokes = hand.print(each("Anna", "Li", "Ed", "Emma", "Ben", "Jill")).strokes
  for seed in 0..2 {
    expect inspector.tails(hands.signed_as(strokes, :knight, seed: 10 * seed), hand.size) == 0
  }
}

test "Li's underline sweeps out from the foot of the i, and comes back under the name" {
  signature = hands.signed_as(hands.li(), :clerk, seed: each(1..=5))
  underline = signature.flourishes[0].dots
  expect underline.first() == signature.strokes[1].dots.last()
  expect inspector.tails(signature, 80.0) == 0 and underline.any(dot => dot.x < 4650)
}
