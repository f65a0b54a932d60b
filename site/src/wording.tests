import ./hands
import ./ranks { Rank }
import ./signature { Flourish }

test "only the latest signing's flourishes are listed, with like ones counted together" {
  var signed = hands.signature_of(hands.capitals())
  added: List<(Rank, Figure)> = [
    (:clerk, :spiral), (:notary, :spiral), (:notary, :crown), (:notary, :spiral),
  ]
  for (rank, figure) in added {
    expect signed.add(Flourish { rank, figure, root: :apart, loose: :neither, dots: [] }) is none
  }

  expect latest_additions(signed) == "two spirals and a crown"
}

test "a signing owns up unless it begins at an end of the handwriting or of a humbler flourish" {
  // The L's foot ends at (620, 350), and the clerk's line at (700, 500).
  var signed = hands.signature_of(hands.capitals())
  lines: List<(Rank, List<(F64, F64)>)> = [
    (:clerk, [(300.0, 500.0), (700.0, 500.0)]),
    (:notary, [(300.0, 550.0), (700.0, 550.0)]),
    (
      :notary,
      [(each((620.0, 350.0), (700.0, 500.0), (700.0, 550.0), (500.0, 500.0))), (900.0, 380.0)],
    ),
  ]
  for (rank, places) in lines {
    dots = hands.through(places).dots
    expect signed.add(Flourish { rank, figure: :loop, root: :letter, loose: :last, dots }) is none
  }

  is_an_old_end = lines[2].1[0] == (620.0, 350.0) or lines[2].1[0] == (700.0, 500.0)
  expect latest_signing(signed)
    == if is_an_old_end { "Added two loops." } else { "Added two loops, but found no free end." }
}
