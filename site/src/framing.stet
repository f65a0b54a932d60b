// How a signature is fitted into a picture, and how far the pen has got with its latest signing.
import ./pen { pad_height, pad_width }
import ./ranks { Rank }
import ./signature { Flourish, Signature }
import ./vector { Bounds, Vector, at }

// The box round all the ink that the signature had at this rank, with a margin.
pub fn bounds_at(signature: Signature, rank: Rank) -> Bounds {
  written = signature.strokes.flat_map(stroke => stroke.dots)
  added = signature.flourishes_at(rank).flat_map(flourish => flourish.dots)
  ink = vector.bounds_of((written + added).map(vector.of_dot))
  ink.widened(24.0 + 0.03 * ink.width())
}

// A place on the paper is shown on the pad at `place * scale + shift`.
pub data Camera { scale: F64 = 1.0, shift: Vector = Vector {} }

// The pad stays put while it's written on, and after that it draws back to take in the flourishes.
pub fn camera_for(signature: Signature) -> Camera {
  if signature.rank() == :plain { return Camera {} }
  bounds = bounds_at(signature, signature.rank())
  scale = min(1.0, min(pad_width / bounds.width(), pad_height / bounds.height()))
  Camera { scale, shift: at(pad_width, pad_height) / 2.0 - bounds.middle() * scale }
}

// How many dots of each flourish show, when this share of the latest signing has been drawn. The
// pen draws one flourish at a time.
pub fn dots_shown(flourishes: [Flourish], latest: Rank, share: F64) -> List<Size> {
  total = flourishes.filter(it => it.rank == latest).sum(it => it.dots.size)
  var left = (F64(total) * share).round().to_int_clamped(0, total), counts = List<Size>()
  for flourish in flourishes {
    count = if flourish.rank == latest { min(left, flourish.dots.size) } else { flourish.dots.size }
    if flourish.rank == latest { left -= count }
    counts.push(count)
  }

  counts
}
