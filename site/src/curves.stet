// A curve is a list of places, close enough together to look smooth.
import ./vector { Vector }

// The same curve with its places `step` apart, but for the last two. Both ends stay where they are.
pub fn evenly_spaced(curve: [Vector], step: F64) -> List<Vector> {
  first = curve.first() else return []
  var places: List<Vector> = [first], to_next = step
  for i in 1..curve.size {
    (from, to) = (curve[i - 1], curve[i])
    length = from.distance_to(to)
    while to_next < length {
      places.push(from + (to - from) * (to_next / length))
      to_next += step
    }

    to_next -= length
  }

  // A sliver of a last step would have a direction that's mostly rounding.
  if places.size > 1 and to_next > step / 2.0 { _ = places.pop() }
  if curve.size > 1 { places.push(curve[curve.size - 1]) }
  places
}

// Evens out small wobbles. Both ends stay where they are.
pub fn smoothed(take curve: List<Vector>, passes: Int) -> List<Vector> {
  if curve.size < 3 { return curve }
  for _ in 0..passes {
    var before = curve[0]
    for i in 1..curve.size - 1 {
      here = copy curve[i]
      curve[i] = (before + here * 2.0 + curve[i + 1]) / 4.0
      before = here
    }
  }

  curve
}

// A cubic Bézier curve, without its first place.
pub fn bezier(from: Vector, pull: Vector, push: Vector, to: Vector) -> List<Vector> {
  pieces = 16
  List.filled_by(pieces, i => {
    t = F64(i + 1) / F64(pieces)
    s = 1.0 - t
    from * (s * s * s) + pull * (3.0 * s * s * t) + push * (3.0 * s * t * t) + to * (t * t * t)
  })
}

pub fn length_of(curve: [Vector]) -> F64 {
  var length = 0.0
  for i in 1..curve.size { length += curve[i].distance_to(curve[i - 1]) }
  length
}
