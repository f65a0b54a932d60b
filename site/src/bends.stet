// Bends flourishes a little, just where a new nib would make them break a rule. Like the scribe, it
// only proposes.
import math { pi }
import ./dots { Dot, Move, move_to }
import ./ends { is_end_of }
import ./nib { Nib }
import ./signature { Flourish }
import ./vector { Vector }

// One bend may slide a crossing along or make another, so they're looked for again.
const most_rounds = 8

// A bend fades away over this many dots on each side, so that it leaves no kink.
const reach = 22

// A line is thin within 30° of the nib's slant. This leaves some room for rounding.
const thin_enough = 27.0.to_radians()

// The flourishes' lines, in order, with as many dots as they had.
pub fn eased(flourishes: [Flourish], nib: Nib) -> List<List<Dot>> {
  var lines = flourishes.map(it => copy it.dots)
  for _ in 0..most_rounds {
    blots = blots_among(lines, nib)
    if blots.is_empty() { break }
    for (top, under) in blots { thin_out(edit lines, top, under, nib) }
  }

  lines
}

// The move that arrives at `lines[line][at]`.
data Strand { line: Int, at: Int }

// Where thick lines cross, and aren't just joined end to end.
fn blots_among(lines: [List<Dot>], nib: Nib) -> List<(Strand, Strand)> {
  var thick = List<(Strand, Move)>(), blots = List<(Strand, Strand)>()
  for line, dots in lines {
    for at in 1..dots.size {
      (top, move) = (Strand { line, at }, move_to(dots, at))
      if not nib.is_thick(move) { continue }
      for (under, other) in thick {
        if not move.meets(other) or under == Strand { line, at: at - 1 } { continue }
        if at > 1 or not is_end_of(lines[under.line], move.from) { blots.push((top, under)) }
      }

      thick.push((top, move))
    }
  }

  blots
}

// Of two lines that cross, the one that's nearer to being thin is turned until it is.
fn thin_out(edit lines: List<List<Dot>>, top: Strand, under: Strand, nib: Nib) {
  (one, other) = (turn_to_thin(lines, top, nib), turn_to_thin(lines, under, nib))
  (strand, turn) = if one.abs() <= other.abs() { (top, one) } else { (under, other) }
  move = move_to(lines[strand.line], strand.at)
  sideways = run_of(move).turned(pi / 2.0) * turn.tan()
  bend(edit lines[strand.line], strand.at, dots_on => sideways * dots_on)
}

fn run_of(move: Move) -> Vector { vector.of_dot(move.to) - vector.of_dot(move.from) }

fn turn_to_thin(lines: [List<Dot>], strand: Strand, nib: Nib) -> F64 {
  heading = run_of(move_to(lines[strand.line], strand.at)).angle()
  slant = F64(nib.up).atan2(F64(nib.across))
  off_the_edge = (heading + slant + pi / 2.0).floor_mod(pi) - pi / 2.0
  off_the_edge.clamp(-thin_enough, thin_enough) - off_the_edge
}

// `shift` is told how many dots on from the middle of the move each dot is. The line's ends stay
// where they are, since others may be joined to them.
fn bend(edit line: List<Dot>, at: Int, shift: fn(F64) -> Vector) {
  (first, last) = (max(at - 1 - reach, 0), min(at + reach, line.size - 1))
  middle = F64(at) - 0.5
  for i in first + 1..last {
    dots_on = F64(i) - middle
    share = dots_on / (F64(if i < at { first } else { last }) - middle)
    line[i] = (vector.of_dot(line[i]) + shift(dots_on) * (1.0 - share * share).powi(3)).to_dot()
  }
}
