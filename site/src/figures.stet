// The shapes at the heart of flourishes. Each runs from left to right about the origin, in the
// units of a Frame, and is left open at both ends.
import math { pi }
import ./vector { Vector, at, toward }

// `place` is asked for times from -1 to 1.
fn plotted(count: Int, place: fn(F64) -> Vector) -> List<Vector> {
  List.filled_by(count + 1, i => place(2.0 * F64(i) / F64(count) - 1.0))
}

// A piece of a circle, bent as `arched` bends it.
pub fn arc(length: F64, radius: F64) -> List<Vector> {
  arched(plotted(30, t => at(t * length / 2.0, 0.0)), radius)
}

// A row of loops, like a line of e's. They stand up if `height` is positive, and hang down if not.
// The middle one is the largest, and `pitch` is how much room that takes.
pub fn loops(count: Int, height: F64, pitch: F64) -> List<Vector> {
  orbit = at(0.48 * pitch, height / 2.0)
  marching(count, pitch, phase => at(orbit.x * phase.sin(), orbit.y * (phase.cos() - 1.0)))
}

// A row of figures of eight, which loop above and below the line in turn.
pub fn eights(count: Int, height: F64, pitch: F64) -> List<Vector> {
  orbit = at(0.7 * pitch, height / 2.0)
  marching(count, pitch, phase => at(orbit.x * phase.sin(), orbit.y * (phase / 2.0).sin()))
}

// The pen goes round `orbit` once for each loop while it moves along. It moves more slowly where
// the loops are smaller, so that they all have the same shape.
fn marching(count: Int, pitch: F64, orbit: fn(F64) -> Vector) -> List<Vector> {
  steps = 48 * count
  var along = 0.0, places = List<Vector>()
  for i in 0..=steps {
    t = 2.0 * F64(i) / F64(steps) - 1.0
    size = 0.5 + 0.5 * (-3.0 * t * t).exp()
    places.push(at(along, 0.0) + orbit(2.0 * pi * F64(i) / 48.0) * size)
    along += pitch * size / 48.0
  }

  places.map(place => place - at(along / 2.0, 0.0))
}

// The paraph of old charters: the pen lashes from side to side on its way down, with a loop at each
// turn, and each lash is shorter than the last.
pub fn knot(lashes: Int, width: F64, drop: F64) -> List<Vector> {
  plotted(64 * lashes, t => {
    done = (t + 1.0) / 2.0
    phase = done * pi * F64(lashes)
    reach = width / 2.0 * (1.0 - 0.72 * done)
    at(reach * phase.sin(), drop * (phase / pi + 0.72 * (1.0 - 0.15 * done) * (2.0 * phase).sin()))
  })
}

// Bends a figure round a circle whose middle is `radius` below it, or above it if that's negative.
pub fn arched(curve: [Vector], radius: F64) -> List<Vector> {
  curve.map(place => at(0.0, radius) + toward(place.x / radius - pi / 2.0) * (radius - place.y))
}

pub fn turned(curve: [Vector], angle: F64) -> List<Vector> {
  curve.map(place => place.turned(angle))
}

// Leans a figure to the right, as italic letters lean.
pub fn leaning(curve: [Vector], lean: F64) -> List<Vector> {
  curve.map(place => at(place.x - lean * place.y, place.y))
}

pub fn mirrored(curve: [Vector]) -> List<Vector> { curve.map(place => at(-place.x, place.y)) }

pub fn shifted(curve: [Vector], shift: Vector) -> List<Vector> { curve.map(place => place + shift) }
