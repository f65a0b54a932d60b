import ./dots { Dot, paper_limit, steps_per_point }

// A place or a direction on the paper, in points, with y pointing down.
pub data Vector { x: F64 = 0.0, y: F64 = 0.0 }
pub Vector is vector

pub fn at(x: F64, y: F64) -> Vector { Vector { x, y } }

// Angles are in radians, clockwise from the right.
pub fn toward(angle: F64) -> Vector { at(angle.cos(), angle.sin()) }

pub fn Vector.angle(self) -> F64 { @y.atan2(@x) }
pub fn Vector.length(self) -> F64 { (@x * @x + @y * @y).sqrt() }
pub fn Vector.distance_to(self, other: Vector) -> F64 { (other - self).length() }
pub fn Vector.dot(self, other: Vector) -> F64 { @x * other.x + @y * other.y }
pub fn Vector.cross(self, other: Vector) -> F64 { @x * other.y - @y * other.x }

pub fn of_dot(dot: Dot) -> Vector { at(F64(dot.x), F64(dot.y)) / F64(steps_per_point) }

pub fn Vector.to_dot(self) -> Dot {
  steps = self * F64(steps_per_point)
  Dot {
    x: steps.x.round().to_int_clamped(-paper_limit, paper_limit),
    y: steps.y.round().to_int_clamped(-paper_limit, paper_limit),
  }
}

pub fn Vector.turned(self, angle: F64) -> Vector {
  (sine, cosine) = (angle.sin(), angle.cos())
  at(@x * cosine - @y * sine, @x * sine + @y * cosine)
}

// An upright box.
pub data Bounds { low: Vector, high: Vector }

// The smallest box round some places, or an empty one at the origin if there are none.
pub fn bounds_of(places: [Vector]) -> Bounds {
  var low = places.first() else Vector {}
  var high = low
  for place in places {
    low = at(min(low.x, place.x), min(low.y, place.y))
    high = at(max(high.x, place.x), max(high.y, place.y))
  }

  Bounds { low, high }
}

pub fn Bounds.width(self) -> F64 { @high.x - @low.x }
pub fn Bounds.height(self) -> F64 { @high.y - @low.y }
pub fn Bounds.middle(self) -> Vector { (@low + @high) / 2.0 }

pub fn Bounds.widened(self, margin: F64) -> Bounds {
  Bounds { low: @low - margin, high: @high + margin }
}
