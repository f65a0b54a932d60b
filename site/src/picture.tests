import ./alphabet { Hand }
import ./dots { Dot }
import ./hands
import ./inspector { attributes_in, shapes_in }
import ./stationery { Cut }

test "the boldest flourish, as close under the letters as it may go, is drawn just clear of them" (
  cut: Cut,
) {
  slope = each(-0.4, 0.0, 0.12, 0.4)
  var signature = Signature(cut.nib(), Hand { slope }.print("nunnun").strokes)
  letters = copy signature.bodies[0]
  for y in letters.baseline..letters.baseline + 300 {
    dots = List.filled_by(71, i => Dot { x: 100 * i, y: y + letters.slope * i / 10 })
    if signature.add(hands.swash(dots, rank: :emperor, root: :letter)) is none { break }
  }

  file = svg(signature, :emperor, :black)
  [width] =
    attributes_in(file, "stroke-width").filter_map(it => it.to_float()) else panic("one width")
  expect attributes_in(file, "stroke-linejoin") == ["round"]
  drop = F64(letters.slope) / 1000.0
  baseline = F64(letters.baseline) / 10.0
  corners = shapes_in(attributes_in(file, "d")[0]).flat_map(shape => shape)
  nearest = corners.map(it => (it.y - baseline - drop * it.x) / (1.0 + drop * drop).sqrt()).min()
  expect 0.0 < (nearest else panic("nothing was drawn")) - width / 2.0 < 0.7
}
