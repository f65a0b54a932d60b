// Works a sketch up into whole lines: finishes its ends, finds it room, and joins it to a free end.
import ./curves
import ./dice { Dice }
import ./ends { End }
import ./figures { mirrored, shifted }
import ./ornaments { Finish, Ornament }
import ./signature { Root }
import ./sketches { Sketch }
import ./space { Space }
import ./sweeps { Curl, Pose, bend_at, pose_at_end }
import ./vector { Vector, at, toward }

// `strain` is how far the pen had to go out of its way, and how awkwardly it had to turn.
pub data Draft { ornament: Ornament, root: Root, lines: List<List<Vector>>, strain: F64 }

// A lead takes the pen from a free end to an ornament. If it were a greater share of the name's
// span it would look like a bare connecting line, and if it bent more sharply it would have a
// corner.
const longest_lead = 0.9
const sharpest_bend = 3.5
const join_step = 0.06

// One attempt at an ornament, which may come to nothing.
pub fn attempt(
  ornament: Ornament,
  span: F64,
  ends: [End],
  space: Space,
  edit dice: Dice,
) -> Draft? {
  usable = ends.filter(end => suits(end, ornament, ends))
  sketch = sketches.of(ornament, span, edit dice)
    else return spiral(try dice.one_of(usable), ornament, edit dice)

  line = finished(sketch, ornament.finish, edit dice)
  within_reach =
    usable.filter(end => end.root == :letter or end.pose.place.dot(sketch.outward) > 0.0)
  if dice.chance(0.85) and dice.one_of(within_reach) is some(end) {
    return joined(end, line, ornament, sketch.outward, span, space, edit dice)
  }

  whole = begun(line, sketch, ornament, edit dice)
  shift = try shift_to_room(whole, ornament, sketch.outward, space)
  draft(:apart, shifted(whole, shift), ornament, straying(shift, sketch.outward))
}

// Ends that mirror each other are only carried on together, and from the right-hand one. A sprig is
// the last resort, so it takes any end.
fn suits(end: End, ornament: Ornament, ends: [End]) -> Bool {
  match ornament {
    :crown | :brackets => false
    :sprig => true
    :tendril => end.root == :letter
    _ if ornament.is_paired => has_twin(end, ends) and end.pose.place.x > 0.0
    else => not has_twin(end, ends)
  }
}

fn has_twin(end: End, ends: [End]) -> Bool {
  image = at(-end.pose.place.x, end.pose.place.y)
  end.root == :flourish
    and ends.any(other => other != end and other.pose.place.distance_to(image) < 0.01)
}

fn draft(root: Root, take line: List<Vector>, ornament: Ornament, strain: F64) -> Draft {
  Draft {
    ornament,
    root,
    lines: if ornament.is_paired { [line, mirrored(line)] } else { [line] },
    strain,
  }
}

// An end that has already begun to curl just winds on. A larger spiral is the less strained.
fn spiral(end: End, ornament: Ornament, edit dice: Dice) -> Draft? {
  largest = if ornament.is_paired { 1.15 } else { 0.95 }
  radius = largest * dice.between(0.3, 1.0)
  turns = dice.between(0.7, 1.0) + radius
  curl = if end.spin is some(spin) {
    Curl { reach: 0.3 * radius, bow: -0.12, radius, turns, spin }
  } else {
    (reach, bow) = (radius * dice.between(0.8, 3.2), dice.between(0.0, 1.2))
    Curl { reach, bow, radius, turns, spin: dice.sign() }
  }

  line = [end.pose.place] + curl.drawn_from(end.pose)
  if has_corner(end, line[..20]) { return none }
  draft(end.root, line, ornament, 4.0 * (largest - radius))
}

fn finished(sketch: Sketch, finish: Finish, edit dice: Dice) -> List<Vector> {
  heart = sketch.heart
  match finish {
    :curl => curled(heart, sketch.curl_radius, sketch.spins.1, edit dice)
    :trail => wound_up(heart, 1.0, 0.0, sketch.spins.1, edit dice)
    :flick => wound_up(heart, 0.4, 0.0, sketch.spins.1, edit dice)
    :turnabout => {
      pose = pose_at_end(heart)
      inward = sketch.outward.cross(toward(pose.heading)).sign()
      heart + sweeps.turnabout(pose, dice.between(4.8, 6.5), dice.between(0.4, 0.6), inward)
    }
  }
}

// A line that stands apart begins with a curl, unless it's meant to be the same at both ends.
fn begun(line: [Vector], sketch: Sketch, ornament: Ornament, edit dice: Dice) -> List<Vector> {
  if ornament.loose != :both {
    return curled(line.reversed(), sketch.curl_radius, sketch.spins.0, edit dice).reversed()
  }

  right_half = line[sketch.heart.size / 2..]
  mirrored(right_half[1..]).reversed() + right_half
}

fn curled(line: [Vector], radius: F64, spin: F64, edit dice: Dice) -> List<Vector> {
  wound_up(line, radius, dice.between(0.7, 1.0) + 0.8 * radius, spin, edit dice)
}

// The curl takes up the bend that the line already has, so that the join doesn't show.
fn wound_up(line: [Vector], radius: F64, turns: F64, spin: F64, edit dice: Dice) -> List<Vector> {
  reach = radius * dice.between(1.2, 3.0)
  bow = (-spin * bend_at(line, line.size - 2) * reach / 2.0).clamp(-0.4, 0.8)
  line + Curl { reach, bow, radius, turns, spin }.drawn_from(pose_at_end(line))
}

// The line goes either where there's room for it, or where the end would most easily lead.
fn joined(
  end: End,
  line: [Vector],
  ornament: Ornament,
  outward: Vector,
  span: F64,
  space: Space,
  edit dice: Dice,
) -> Draft? {
  heading = (line[1] - line[0]).angle()
  shift = if dice.chance(0.5) {
    room = try shift_to_room(line, ornament, outward, space)
    room + outward * dice.between(0.0, 0.6)
  } else {
    halfway = end.pose.heading + sweeps.within_half_turn(heading - end.pose.heading) / 2.0
    end.pose.place + toward(halfway + dice.between(-0.3, 0.3)) * dice.between(0.8, 4.0) - line[0]
  }

  placed = shifted(line, shift)
  lead = [end.pose.place] + try sweeps.swing(end.pose, Pose { place: placed[0], heading })
  way = lead + placed[..1]
  if curves.length_of(way) > longest_lead * span or has_corner(end, way) { return none }
  strain = straying(shift, outward) + awkwardness(lead + placed[..4])
  draft(end.root, lead + placed, ornament, strain)
}

fn has_corner(end: End, lead: [Vector]) -> Bool {
  before = end.pose.place - toward(end.pose.heading) * join_step
  places = [before] + curves.evenly_spaced(lead, join_step)
  for i in 1..places.size - 1 {
    if bend_at(places, i).abs() > sharpest_bend { return true }
  }

  false
}

// How far the line has to slide to be clear of all ink, and for its twin to be, if it has one.
fn shift_to_room(line: [Vector], ornament: Ornament, outward: Vector, space: Space) -> Vector? {
  twin = mirrored(line)
  left = vector.bounds_of(line).low.x
  for step in 4..160 {
    shift = outward * (F64(step) * 0.15)
    if not space.has_room_for(line, shift) { continue }
    if not ornament.is_paired { return shift }
    if left + shift.x > 0.4 and space.has_room_for(twin, at(-shift.x, shift.y)) { return shift }
  }

  none
}

// An ornament should lie close to the name, and on its own side of it.
fn straying(shift: Vector, outward: Vector) -> F64 {
  out = shift.dot(outward)
  2.5 * out.abs() + 2.0 * outward.cross(shift).abs() + if out < 0.5 { 20.0 } else { 0.0 }
}

// A curve is awkward if it's long, if it bends sharply, and above all if it wavers.
fn awkwardness(curve: [Vector]) -> F64 {
  var total = 0.0, length = 0.0, last_bend = bend_at(curve, 1)
  for i in 2..curve.size - 1 {
    (bend, step) = (bend_at(curve, i), curve[i].distance_to(curve[i - 1]))
    total += 0.5 * bend * bend * step
    total += 1.5 * (bend - last_bend).abs() + if bend * last_bend < 0.0 { 1.5 } else { 0.0 }
    length += step
    last_bend = bend
  }

  total + 0.03 * length * length
}
