// Flourishes are designed as if every name were level, centered on the origin, and about 1 high in
// its small letters. A Frame converts between that and the paper.
import ./baseline
import ./curves
import ./dots { Dot }
import ./nib { Nib }
import ./signature { Signature }
import ./sweeps { Pose }
import ./vector { Vector, at }

// `span` is how wide the flourishes should reckon the name to be.
pub type Frame { middle: Vector, tilt: F64, unit: F64, pub readonly span: F64 }

pub fn Frame.new(signature: Signature) -> Frame {
  require not signature.bodies.is_empty()

  body = signature.bodies[0]
  tilt = tilt_for(F64(body.slope) / 1000.0, signature.nib)
  corners = signature.bodies.flat_map(baseline.corners).map(corner => corner.turned(-tilt))
  ink = signature.strokes
    .flat_map(stroke => stroke.dots)
    .map(dot => vector.of_dot(dot).turned(-tilt))
  bounds = vector.bounds_of(corners + ink)
  middle = at(bounds.middle().x, vector.bounds_of(corners).middle().y)

  // Loops are in scale with both the letters and the whole name, unless the nib would clog them.
  nib = 2.0 * vector.of_dot(Dot { x: signature.nib.across, y: signature.nib.up }).length()
  letters = F64(body.baseline - body.top) / F64(dots.steps_per_point)
  in_scale = letters.clamp(bounds.width() / 9.5, bounds.width() / 7.0)
  unit = max(in_scale, max(3.6 * nib, 30.0))
  Frame { middle: middle.turned(tilt), tilt, unit, span: max(bounds.width() / unit, 6.0) }
}

// An ornament's own crossings have a hairline in them while the nib is between these angles to it.
// The crown is the first to blot if it's any flatter, and the knot if it's any steeper.
const least_slant = 22.0.to_radians()
const most_slant = 48.0.to_radians()

// The ornaments tilt with the writing, but the nib doesn't, so they go only as far as it allows.
fn tilt_for(slope: F64, nib: Nib) -> F64 {
  slant = F64(nib.up).atan2(F64(nib.across))
  slope.atan().clamp(least_slant - slant, most_slant - slant)
}

pub fn Frame.place_of(self, on_paper: Vector) -> Vector {
  (on_paper - @middle).turned(-@tilt) / @unit
}

pub fn Frame.pose_of(self, on_paper: Pose) -> Pose {
  Pose { place: @place_of(on_paper.place), heading: on_paper.heading - @tilt }
}

pub fn Frame.curve_of(self, line: [Dot]) -> List<Vector> {
  line.map(dot => @place_of(vector.of_dot(dot)))
}

pub fn Frame.dots_of(self, curve: [Vector]) -> List<Dot> {
  places = curves.smoothed(curves.evenly_spaced(curve, 0.06), 4)
  places.map(place => ((place * @unit).turned(@tilt) + @middle).to_dot())
}
