import ./hands
import ./samples { Sample }

test "a flourish that was saved through the middle of the letters doesn't come back" {
  signed = hands.signed_as(Sample.amelia.strokes(), :clerk, seed: 1)
  var kept = of(signed, :gold)
  strike_through = hands.line_at(330.0).dots
  kept.flourishes.push(Flourish { ..signed.flourishes[0], rank: :notary, dots: strike_through })
  expect kept.signature() == signed
}

test "flourishes don't come back without a name" {
  signed = hands.signed_as(Sample.amelia.strokes(), :clerk, seed: 1)
  expect Keepsake { flourishes: signed.flourishes }.signature().rank() == :plain
}
