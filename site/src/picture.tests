import ./body { Body }
import ./dots { Dot }
import ./inspector { attributes_in, shapes_in }
import ./signature { Flourish }
import ./stationery { Cut }

test "the boldest flourish, as close under the letters as it may go, is drawn just clear of them" (
  cut: Cut,
) {
  slope = each(-1000, -400, 0, 120, 1000)
  letters = Body { left: 0, right: 9000, top: 0, baseline: 600, slope }
  var signature = Signature(cut.nib(), [], [letters])
  for y in 600..900 {
    dots = List.filled_by(61, i => Dot { x: 100 * i, y: y + slope * i / 10 })
    flourish = Flourish { rank: :emperor, figure: :swash, root: :letter, loose: :neither, dots }
    if signature.add(flourish) is none { break }
  }

  file = svg(signature, :emperor, :black)
  [width] =
    attributes_in(file, "stroke-width").filter_map(it => it.to_float()) else panic("one width")
  expect attributes_in(file, "stroke-linejoin") == ["round"]
  drop = F64(slope) / 1000.0
  corners = attributes_in(file, "d").flat_map(path => shapes_in(path)).flat_map(shape => shape)
  nearest = corners.map(it => (it.y - 60.0 - drop * it.x) / (1.0 + drop * drop).sqrt()).min()
  expect 0.0 < (nearest else panic("nothing was drawn")) - width / 2.0 < 0.7
}
