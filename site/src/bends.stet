// Bends flourishes a little, just where a new nib would make them break a rule. Like the scribe, it
// only proposes.
import math { pi }
import ./dots { Dot, Move, move_to }
import ./ends { is_end_of }
import ./nib { Nib, most_bend }
import ./signature { Flourish, Signature }
import ./sweeps
import ./vector { Vector, toward }

// One bend may slide a crossing along or make another, so they're looked for again.
const most_rounds = 8

// A bend fades away over this many dots on each side, so that it leaves no kink.
const reach = 22

// A line is thin within 30° of the nib's slant. This leaves some room for rounding.
const thin_enough = 27.0.to_radians()

// A line can give way by this many points for each dot from its start, and show no corner.
const most_give = 0.7

// A line that turned this much more at one dot would show a corner.
const most_kink = 10.0.to_radians()

// A way out of the letters is looked for in steps, with this many to a point.
const tries_per_point = 5
const stride = 1.0 / F64(tries_per_point)

// The flourishes' lines, in order, with as many dots as they had. `unsigned` is the name in the new
// nib. A line that would get a corner is left as it was.
pub fn eased(flourishes: [Flourish], unsigned: Signature) -> List<List<Dot>> {
  var lines = flourishes.map(it => copy it.dots)
  for _ in 0..most_rounds {
    before = copy lines
    for edit line in lines { spare_the_handwriting(edit line, unsigned) }
    for (top, under) in blots_among(lines, unsigned.nib) {
      thin_out(edit lines, top, under, unsigned.nib)
    }

    if lines == before { break }
  }

  for i, flourish in flourishes {
    if has_kink(lines[i], flourish.dots) { lines[i] = flourish.dots }
  }

  lines
}

// Whether the pen now turns much more or less than it did at some dot, or as it sets off.
fn has_kink(line: [Dot], original: [Dot]) -> Bool {
  var last_twist = 0.0
  for at in 1..line.size {
    twist = run_of(move_to(line, at)).angle() - run_of(move_to(original, at)).angle()
    if sweeps.within_half_turn(twist - last_twist).abs() > most_kink { return true }
    last_twist = twist
  }

  false
}

fn spare_the_handwriting(edit line: List<Dot>, unsigned: Signature) {
  for at in 1..line.size {
    objection = unsigned.objection_to(line[at - 1..at + 1]) else continue
    if objection == :thick_crosses_thick {
      make_thin(edit line, at, unsigned.nib)
      continue
    }

    // If a line is too near the letters just as it sets off, its start has to move out too.
    shift = way_out(move_to(line, at), unsigned) else return
    can_stay = is_clear(Move { from: line[0], to: line[0] }, unsigned)
    bend(edit line, at, _ => shift, holds_start: can_stay and shift.length() <= most_give * F64(at))
  }
}

fn is_clear(move: Move, unsigned: Signature) -> Bool {
  unsigned.bodies.all(body => body.is_clear_of(move, unsigned.nib))
}

// The shortest shift in any of eight directions that clears every body, with a little to spare.
fn way_out(move: Move, unsigned: Signature) -> Vector? {
  (from, to) = (vector.of_dot(move.from), vector.of_dot(move.to))
  for step in 1..=most_bend * tries_per_point {
    for eighth in 0..8 {
      direction = toward(F64(eighth) * pi / 4.0)
      shift = direction * (stride * F64(step))
      if is_clear(Move { from: (from + shift).to_dot(), to: (to + shift).to_dot() }, unsigned) {
        return shift + direction * 0.1
      }
    }
  }

  none
}

// The move that arrives at `lines[line][at]`.
data Strand { line: Int, at: Int }

// Where thick lines cross, and aren't just joined end to end.
fn blots_among(lines: [List<Dot>], nib: Nib) -> List<(Strand, Strand)> {
  var thick = List<(Strand, Move)>(), blots = List<(Strand, Strand)>()
  for line, dots in lines {
    for at in 1..dots.size {
      (top, move) = (Strand { line, at }, move_to(dots, at))
      if not nib.is_thick(move) { continue }
      for (under, other) in thick {
        if not move.meets(other) or under == Strand { line, at: at - 1 } { continue }
        if at > 1 or not is_end_of(lines[under.line], move.from) { blots.push((top, under)) }
      }

      thick.push((top, move))
    }
  }

  blots
}

// Of two lines that cross, the one that's nearer to being thin is turned until it is.
fn thin_out(edit lines: List<List<Dot>>, top: Strand, under: Strand, nib: Nib) {
  one = turn_to_thin(move_to(lines[top.line], top.at), nib)
  other = turn_to_thin(move_to(lines[under.line], under.at), nib)
  strand = if one.abs() <= other.abs() { top } else { under }
  make_thin(edit lines[strand.line], strand.at, nib)
}

fn make_thin(edit line: List<Dot>, at: Int, nib: Nib) {
  move = move_to(line, at)
  sideways = run_of(move).turned(pi / 2.0) * turn_to_thin(move, nib).tan()
  bend(edit line, at, dots_on => sideways * dots_on)
}

fn run_of(move: Move) -> Vector { vector.of_dot(move.to) - vector.of_dot(move.from) }

fn turn_to_thin(move: Move, nib: Nib) -> F64 {
  slant = F64(nib.up).atan2(F64(nib.across))
  off_the_edge = (run_of(move).angle() + slant + pi / 2.0).floor_mod(pi) - pi / 2.0
  off_the_edge.clamp(-thin_enough, thin_enough) - off_the_edge
}

// `shift` is told how many dots on from the middle of the move each dot is. The line's ends stay
// where they are if they can, since they may be joined to others.
fn bend(edit line: List<Dot>, at: Int, shift: fn(F64) -> Vector, holds_start: Bool = true) {
  first = if holds_start { max(at - 1 - reach, 0) } else { at - 1 - reach }
  last = min(at + reach, line.size - 1)
  middle = F64(at) - 0.5
  for i in max(first + 1, 0)..last {
    dots_on = F64(i) - middle
    share = dots_on / (F64(if i < at { first } else { last }) - middle)
    line[i] = (vector.of_dot(line[i]) + shift(dots_on) * (1.0 - share * share).powi(3)).to_dot()
  }
}
