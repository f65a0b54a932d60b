// Works out the shape that a flat nib leaves on the paper, as the data of an SVG path.
import ./dots { Dot, move_to, steps_per_point }
import ./nib { Nib, Share, Spot, outline_width, whole_nib }
import ./ranks { Rank }
import ./signature { Flourish, Signature }

// How wide a line to draw round each shape, in points.
pub const width = F64(outline_width) / F64(steps_per_point)

pub fn of_stroke(dots: [Dot], nib: Nib) -> Text { swept(dots, nib, _ => whole_nib) }

// Only the flourish's first `count` dots are drawn.
pub fn of_flourish(flourish: Flourish, nib: Nib, count: Size) -> Text {
  swept(flourish.dots[..min(count, flourish.dots.size)], nib, i => contact_at(flourish, i))
}

// A flourish is drawn with part of the nib, and more of it at each rank. The pen settles onto the
// paper and lifts off it gradually, unless it's carrying on from a letter.
fn contact_at(flourish: Flourish, i: Int) -> Share {
  weight = 0.68 + 0.04 * F64(Int(flourish.rank))
  at_start = if flourish.root == :letter { 1.0 } else { 0.2 }
  settled = at_start + (weight - at_start) * eased(F64(i) / 18.0)
  contact = settled * (0.2 + 0.8 * eased(F64(flourish.dots.size - 1 - i) / 26.0))
  (contact * F64(whole_nib)).round().to_int_clamped(0, whole_nib)
}

// Every corner of the shapes that are drawn for a signature at this rank.
pub fn corners_at(signature: Signature, rank: Rank) -> List<Spot> {
  nib = signature.nib
  signature.strokes.flat_map(it => corners(it.dots, nib, _ => whole_nib))
    + signature.flourishes_at(rank).flat_map(it => corners(it.dots, nib, i => contact_at(it, i)))
}

fn corners(dots: [Dot], nib: Nib, contact: fn(Int) -> Share) -> List<Spot> {
  List.filled_by(dots.size, i => nib.spot_at(dots[i], contact(i)))
    + List.filled_by(dots.size, i => nib.spot_at(dots[i], -contact(i)))
}

fn eased(progress: F64) -> F64 {
  t = progress.clamp(0.0, 1.0)
  t * t * (3.0 - 2.0 * t)
}

// The nib sweeps one ribbon for as long as the same face of it leads. Every ribbon is wound the
// same way, since two that were wound in opposite ways would leave a hole where they overlap.
// `contact` gives the share of the nib's edge that's on the paper at each dot. Every corner is
// a `spot_at` of a dot, which is what specks.no_drawn_ink_gets_in relies on.
fn swept(dots: [Dot], nib: Nib, contact: fn(Int) -> Share) -> Text {
  var path = "", first = 0
  for last in 1..dots.size {
    is_forward = nib.drag(move_to(dots, last)) >= 0
    if last + 1 < dots.size and (nib.drag(move_to(dots, last + 1)) >= 0) == is_forward { continue }

    side = if is_forward { 1 } else { -1 }
    path.add("M")
    for i in first..=last { add_spot(edit path, nib.spot_at(dots[i], side * contact(i))) }
    for i in reverse first..=last {
      add_spot(edit path, nib.spot_at(dots[i], -side * contact(i)))
    }

    path.add("Z")
    first = last
  }

  path
}

fn add_spot(edit path: Text, spot: Spot) { path.add("{in_points(spot.x)},{in_points(spot.y)} ") }

fn in_points(steps: Int) -> Text { (F64(steps) / F64(steps_per_point)).to_fixed(1) }
