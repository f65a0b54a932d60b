import ./hands
import ./samples { Sample }
import ./stationery { Cut }

test "a name that the new nib can draw keeps every stroke and flourish" {
  knight = hands.signed_as(each(Sample.all).strokes(), :knight)
  fine = with_nib(knight, Cut { breadth: :fine }.nib())
  expect fine.nib == Cut { breadth: :fine }.nib()
  expect fine.strokes == knight.strokes and fine.flourishes == knight.flourishes
}

test "a nib is refused if a flourish can't be drawn with it, whichever rank that's of" {
  hemmed_in = hands.hemmed_in()
  expect with_nib(hemmed_in, Cut { slant: :steep }.nib()) fails Clash {
    flourish: Flourish { rank: :notary, .. },
    objection: :thick_crosses_thick,
  }
}
