// A rough sketch of each ornament, in the units of a Frame. No two sketches are quite alike, which
// gives the scribe something to choose from. The ranges here were chosen by eye.
import math { pi }
import ./dice { Dice }
import ./figures { arc, arched, eights, knot, leaning, loops, mirrored, shifted, turned }
import ./ornaments { Ornament }
import ./sweeps
import ./vector { Vector, at, toward }

// The heart of an ornament, lying over the name. It's to be slid `outward` until it finds room.
// If its ends are curled, it's at `curl_radius`, and with the `spins` of the first and the last.
pub data Sketch { heart: List<Vector>, outward: Vector, curl_radius: F64, spins: (F64, F64) }

const up = at(0.0, -1.0)
const down = at(0.0, 1.0)

// A spiral has no sketch, since it grows straight from a free end. A pair's is of the right half.
pub fn of(ornament: Ornament, span: F64, edit dice: Dice) -> Sketch? {
  match ornament {
    :tendril | :finial | :sprig | :volutes => none
    :underline => swash(down, span, edit dice)
    :canopy => swash(up, span, edit dice)
    :garland => garland(span, edit dice)
    :paraph => paraph(span, edit dice)
    :flanks => ribbon(edit dice)
    :skirts => great_loop(toward(dice.between(0.6, 1.0)), edit dice)
    :crown => crown(span, edit dice)
    :wings => great_loop(toward(dice.between(-0.9, -0.5)), edit dice)
    :brackets => bracket(edit dice)
  }
}

fn sketch(take heart: List<Vector>, outward: Vector, curl_size: F64, edit dice: Dice) -> Sketch {
  curl_radius = curl_size * dice.between(0.8, 1.2)
  Sketch { heart, outward, curl_radius, spins: (dice.sign(), dice.sign()) }
}

fn either_direction(heart: [Vector], edit dice: Dice) -> List<Vector> {
  if dice.chance(0.5) { heart.reversed() } else { heart }
}

fn swash(outward: Vector, span: F64, edit dice: Dice) -> Sketch {
  bowed = arc(span * dice.between(0.15, 0.45), outward.y * span * dice.between(1.2, 3.0))
  shift = at(span * dice.between(-0.3, 0.3), 0.0)
  heart = shifted(turned(bowed, dice.between(-0.15, 0.15)), shift)
  sketch(either_direction(heart, edit dice), outward, 0.55, edit dice)
}

fn garland(span: F64, edit dice: Dice) -> Sketch {
  pitch = dice.between(1.7, 2.2)
  count = if span > 8.0 and dice.chance(0.5) { 5 } else { 3 }
  row = leaning(loops(count, -pitch * dice.between(0.75, 1.0), pitch), dice.between(0.0, 0.3))
  heart = arched(row, -span * dice.between(2.0, 6.0))
  sketch(either_direction(heart, edit dice), down, 0.65, edit dice)
}

fn paraph(span: F64, edit dice: Dice) -> Sketch {
  lashes = if dice.chance(0.5) { 3 } else { 4 }
  tied = knot(lashes, span * dice.between(1.0, 1.25), dice.between(0.65, 0.85))
  heart = turned(if dice.chance(0.5) { tied } else { mirrored(tied) }, dice.between(-0.06, 0.0))
  sketch(heart, down, 0.5, edit dice)
}

fn ribbon(edit dice: Dice) -> Sketch {
  pitch = dice.between(1.1, 1.4)
  row = eights(3, pitch * dice.between(3.2, 4.2) * dice.sign(), pitch)
  sketch(turned(row, pi / 2.0 * dice.sign()), toward(dice.between(-0.2, 0.1)), 0.6, edit dice)
}

// The pen sweeps away from the name's middle, and comes back round a great loop. That leaves its
// two ends side by side, so they curl away from each other.
fn great_loop(outward: Vector, edit dice: Dice) -> Sketch {
  spin = dice.sign()
  sweep = arc(dice.between(0.5, 2.0), -spin * 8.0)
  (length, swerve) = (dice.between(8.0, 11.0), dice.between(0.48, 0.66))
  turn = sweeps.turnabout(sweeps.pose_at_end(sweep), length, swerve, spin)
  heart = turned(sweep + turn, spin * 0.1 + dice.between(-0.28, 0.28))
  Sketch { ..sketch(heart, outward, 0.9, edit dice), spins: (-spin, spin) }
}

fn crown(span: F64, edit dice: Dice) -> Sketch {
  pitch = dice.between(1.9, 2.4)
  row = loops(if span > 6.5 { 5 } else { 3 }, pitch * dice.between(0.9, 1.7), pitch)
  sketch(arched(row, dice.between(6.0, 20.0)), up, 0.7, edit dice)
}

fn bracket(edit dice: Dice) -> Sketch {
  pitch = dice.between(2.8, 3.6)
  row = arched(loops(1, pitch * dice.between(1.0, 1.5), pitch), dice.between(8.0, 30.0))
  Sketch {
    ..sketch(turned(row, pi / 2.0), toward(dice.between(-0.1, 0.2)), 1.2, edit dice),
    spins: (1.0, -1.0),
  }
}
