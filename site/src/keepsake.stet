// What the browser keeps between visits. Anyone could have edited it, so it's plain data, and each
// flourish has to pass the rules again on its way back in.
import json { Json }
import ./baseline
import ./ranks { Rank }
import ./signature { Flourish, Signature, Stroke }
import ./stationery { Cut, Inkwell }

pub data Keepsake {
  cut: Cut = Cut {},
  inkwell: Inkwell = :crimson,
  strokes: List<Stroke> = [],
  flourishes: List<Flourish> = [],
}

pub Keepsake is Json

pub fn of(signature: Signature, inkwell: Inkwell) -> Keepsake {
  cut = stationery.cut_of(signature.nib)
  Keepsake { cut, inkwell, strokes: signature.strokes, flourishes: signature.flourishes }
}

pub fn Keepsake.signature(self) -> Signature {
  strokes = @strokes.filter(stroke => stroke.dots.size > 1)
  var restored = Signature(@cut.nib(), strokes, baseline.bodies_of(strokes))
  if strokes.is_empty() { return restored }
  for rank in Rank.all[1..] {
    for flourish in @flourishes.filter(it => it.rank == rank) { _ = restored.add(flourish) }
  }

  restored
}
