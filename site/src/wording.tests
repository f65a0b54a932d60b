import ./hands
import ./ranks { Rank }
import ./signature { Flourish }

test "only the latest signing's flourishes are listed, with like ones counted together" {
  var signed = hands.signature_of(hands.capitals())
  added: List<(Rank, Figure)> = [
    (:clerk, :spiral), (:notary, :spiral), (:notary, :crown), (:notary, :spiral),
  ]
  for (rank, figure) in added {
    expect signed.add(Flourish { rank, figure, root: :apart, loose: :neither, dots: [] }) is none
  }

  expect latest_additions(signed) == "two spirals and a crown"
}
