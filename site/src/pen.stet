// Turns the places that a pointer reports into a stroke of ink.
import ./curves
import ./nib { Nib }
import ./signature { Stroke }
import ./vector { Vector, at }

// The part of the paper that can be written on, in points. Flourishes may go beyond it.
pub const pad_width = 1000.0
pub const pad_height = 620.0

const dot_spacing = 3.0

// A pointer that has moved less than this is only trembling.
const least_move = 4.0

// A stroke that's still being written, by the pointer with this id.
pub type Trail { pub readonly pointer: Int, places: List<Vector> }

pub fn Trail.new(pointer: Int, place: Vector) -> Trail {
  Trail { pointer, places: [on_pad(place)] }
}

pub fn Trail.reach(edit self, place: Vector) {
  next = on_pad(place)
  if @places.last() is some(last) and last.distance_to(next) < least_move { return }
  @places.push(next)
}

// The pad shows this while the pen is down, and keeps the very same when it's lifted.
pub fn Trail.stroke(self) -> Stroke {
  if @places is [only] {
    return stroke_along([only - at(1.5, 2.5), only + at(1.5, 2.5)])
  }

  stroke_along(rounded(@places))
}

pub fn stroke_along(curve: [Vector]) -> Stroke {
  places = curves.smoothed(curves.evenly_spaced(curve, dot_spacing), 3)
  Stroke { dots: places.map(place => place.to_dot()) }
}

fn on_pad(place: Vector) -> Vector {
  at(place.x.clamp(0.0, pad_width), place.y.clamp(0.0, pad_height))
}

// A quick hand is reported at only a few places, so this bends the line round each of them.
fn rounded(places: [Vector]) -> List<Vector> {
  var curve: List<Vector> = [places[0]]
  for i in 1..places.size - 1 {
    corner = places[i]
    (from, to) = ((places[i - 1] + corner) / 2.0, (corner + places[i + 1]) / 2.0)
    curve.push(from)
    curve.extend(curves.bezier(from, (from + corner * 3.0) / 4.0, (to + corner * 3.0) / 4.0, to))
  }

  curve.push(places[places.size - 1])
  curve
}

// A nib that's `breadth` points wide, held at `degrees` above the level.
pub fn cut_nib(breadth: Int, degrees: Int) -> Nib {
  corner = (vector.toward(F64(degrees).to_radians()) * (F64(breadth) / 2.0)).to_dot()
  Nib { across: corner.x.clamp(0, 200), up: corner.y.clamp(0, 200) }
}
