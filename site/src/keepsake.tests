import ./hands
import ./samples { Sample }
import ./scribe

test "a flourish that was saved through the middle of the letters doesn't come back" {
  var signed = hands.signature_of(Sample.amelia.strokes())
  _ = scribe.sign(edit signed, 1)
  var kept = of(signed, :gold)
  strike_through = hands.through([(100.0, 330.0), (900.0, 330.0)]).dots
  kept.flourishes.push(Flourish { ..signed.flourishes[0], rank: :notary, dots: strike_through })
  expect kept.signature() == signed
}

test "flourishes don't come back without a name" {
  var signed = hands.signature_of(Sample.amelia.strokes())
  _ = scribe.sign(edit signed, 1)
  expect Keepsake { flourishes: signed.flourishes }.signature().rank() == :plain
}
