// The movements that flourishes begin and end with: winding up into a curl, turning about in a
// loop, and swinging from one place round to another. They bend gradually, as an arm does, and on
// ovals, not circles. Lengths here are in the units of a Frame, where a small letter is about 1
// high.
import math { pi }
import ./vector { Vector, at, toward }

// Where the pen is, and which way it's going.
pub data Pose { place: Vector, heading: F64 }

pub fn pose_at_end(curve: [Vector]) -> Pose {
  require curve.size >= 2

  place = curve[curve.size - 1]
  Pose { place, heading: (place - curve[curve.size - 2]).angle() }
}

// How sharply the curve turns at `curve[i]`, as one over the radius. Clockwise is positive.
pub fn bend_at(curve: [Vector], i: Int) -> F64 {
  require 1 <= i < curve.size - 1

  (before, after) = (curve[i] - curve[i - 1], curve[i + 1] - curve[i])
  within_half_turn(after.angle() - before.angle()) / max((before + after).length() / 2.0, 0.001)
}

// The movements are worked out on circles, and then stretched sideways by this much.
const oval = 1.35

fn stretched(place: Vector) -> Vector { at(place.x * oval, place.y) }

fn squeezed(pose: Pose) -> Pose {
  direction = toward(pose.heading)
  Pose {
    place: at(pose.place.x / oval, pose.place.y),
    heading: at(direction.x / oval, direction.y).angle(),
  }
}

// The pen runs on for `reach`, first leaning away by the angle `bow`, and then winds inward from
// `radius`. `spin` is 1 for clockwise and -1 for the other way.
pub data Curl { reach: F64, bow: F64, radius: F64, turns: F64, spin: F64 }

// The places after `from`.
pub fn Curl.drawn_from(self, from: Pose) -> List<Vector> {
  var pose = squeezed(from), places = List<Vector>()

  // The longer the run, the later its bend sets in, so it always turns by about a radian.
  lateness = max(1.0, @reach / @radius - 1.0)
  for i in 0..40 {
    t = (F64(i) + 0.5) / 40.0
    bend = t.pow(lateness) * @reach / @radius - @bow * 2.0 * (1.0 - t)
    places.push(advance(edit pose, @reach / 40.0, @spin * bend / 40.0))
  }

  steps = (@turns * 60.0).to_int_clamped(1, 600)
  eye = max(@radius * 0.38.pow(@turns), min(0.13, @radius))
  for i in 0..steps {
    radius = @radius * (eye / @radius).pow(F64(i) / F64(steps))
    places.push(advance(edit pose, radius * pi / 30.0, @spin * pi / 30.0))
  }

  places
}

// Runs on for `length`, making a loop on the way that crosses itself and sends the pen back the way
// it came, a little to one side. It swerves by the angle `swerve` before and after the loop.
pub fn turnabout(from: Pose, length: F64, swerve: F64, spin: F64) -> List<Vector> {
  var pose = squeezed(from), places = List<Vector>()
  for i in 0..80 {
    t = (F64(i) + 0.5) / 80.0
    bend = (pi + 2.0 * swerve) * bump(t, 0.52, 0.16)
      - swerve * (bump(t, 0.1, 0.12) + 0.7 * bump(t, 0.95, 0.12))
    places.push(advance(edit pose, length / 80.0, spin * bend / 80.0))
  }

  places
}

// A bell curve whose area is 1.
fn bump(t: F64, middle: F64, width: F64) -> F64 {
  (-((t - middle) / width).powi(2)).exp() / (width * pi.sqrt())
}

fn advance(edit pose: Pose, distance: F64, turn: F64) -> Vector {
  pose.place = pose.place + toward(pose.heading + turn / 2.0) * distance
  pose.heading += turn
  stretched(pose.place)
}

const swing_steps = 48

// The places between two poses, along an Euler spiral, which is the curve whose bend changes at a
// steady rate. It's none if that would wander too far.
pub fn swing(from: Pose, to: Pose) -> List<Vector>? {
  (start, end) = (squeezed(from), squeezed(to))
  chord = end.place - start.place
  first = within_half_turn(start.heading - chord.angle())
  last = within_half_turn(end.heading - chord.angle())
  headings = try closing_headings(first, last)
  progress = headings.sum(heading => heading.cos())
  if progress < 0.2 * F64(swing_steps) { return none }

  var place = start.place, places = List<Vector>()
  for heading in headings[..swing_steps - 1] {
    place = place + toward(chord.angle() + heading) * (chord.length() / progress)
    places.push(stretched(place))
  }

  places
}

pub fn within_half_turn(angle: F64) -> F64 { (angle + pi).floor_mod(2.0 * pi) - pi }

// Headings that go from `first` to `last` along a parabola, whose belly is found by Newton's method
// so that the steps to each side of the chord cancel out.
fn closing_headings(first: F64, last: F64) -> List<F64>? {
  times = List.filled_by(swing_steps, i => (F64(i) + 0.5) / F64(swing_steps))
  var belly = 3.0 * (first + last)
  for _ in 0..8 {
    headings = times.map(t => first + (last - first) * t + belly * (t * t - t))
    var miss = 0.0, change = 0.0
    for i, t in times {
      miss += headings[i].sin()
      change += headings[i].cos() * (t * t - t)
    }

    if miss.abs() < 0.001 { return headings }
    if change.abs() < 0.01 { return none }
    belly -= miss / change
  }

  none
}
