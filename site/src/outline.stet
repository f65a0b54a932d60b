// Works out the shape that a flat nib leaves on the paper, as the data of an SVG path.
import ./dots { Dot, move_to }
import ./nib { Nib }
import ./signature { Flourish }
import ./vector { Vector, at }

pub fn of_stroke(dots: [Dot], nib: Nib) -> Text { swept(dots, nib, _ => 1.0) }

// A flourish is drawn with part of the nib, and more of it at each rank. The pen settles onto the
// paper and lifts off it gradually, unless it's carrying on from a letter. Only its first `count`
// dots are drawn.
pub fn of_flourish(flourish: Flourish, nib: Nib, count: Size) -> Text {
  size = flourish.dots.size
  weight = 0.68 + 0.04 * F64(Int(flourish.rank))
  at_start = if flourish.root == :letter { 1.0 } else { 0.2 }
  swept(flourish.dots[..min(count, size)], nib, i => {
    settled = at_start + (weight - at_start) * eased(F64(i) / 18.0)
    settled * (0.2 + 0.8 * eased(F64(size - 1 - i) / 26.0))
  })
}

fn eased(progress: F64) -> F64 {
  t = progress.clamp(0.0, 1.0)
  t * t * (3.0 - 2.0 * t)
}

// The nib sweeps one ribbon for as long as the same face of it leads. Every ribbon is wound the
// same way, since two that were wound in opposite ways would leave a hole where they overlap.
// `contact` gives the share of the nib's edge that's on the paper at each dot.
fn swept(dots: [Dot], nib: Nib, contact: fn(Int) -> F64) -> Text {
  corner = vector.of_dot(Dot { x: nib.across, y: -nib.up })
  var path = "", first = 0
  for last in 1..dots.size {
    is_forward = nib.drag(move_to(dots, last)) >= 0
    if last + 1 < dots.size and (nib.drag(move_to(dots, last + 1)) >= 0) == is_forward { continue }

    side = if is_forward { corner } else { -corner }
    path.add("M")
    for i in first..=last {
      add_place(edit path, vector.of_dot(dots[i]) + side * contact(i))
    }

    for i in reverse first..=last {
      add_place(edit path, vector.of_dot(dots[i]) - side * contact(i))
    }

    path.add("Z")
    first = last
  }

  path
}

fn add_place(edit path: Text, place: Vector) {
  path.add("{place.x.to_fixed(1)},{place.y.to_fixed(1)} ")
}
