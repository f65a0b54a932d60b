// Finds the stroke ends that a flourish could carry on from.
import ./dots { Dot, Move }
import ./nib { most_bend }
import ./ranks { Rank }
import ./signature { Flourish, Root, Signature, Stroke }
import ./sweeps { Pose }
import ./vector { Vector, toward }

// The pose faces the way that the pen would go on. It has a spin if it's a flourish's that has
// begun to curl, which is 1 for clockwise and -1 for the other way.
pub data End { dot: Dot, pose: Pose, spin: F64?, root: Root }

// A stroke with fewer dots than this is the dot of an i, or a comma.
const least_dots = 10

// A flourish needs this many points of paper outside the main body to set off on.
pub const least_run = 8.0

// An end is free if it's outside the main body, has open paper ahead, and hasn't been used.
pub fn free_ends(signature: Signature) -> List<End> {
  var ends = written_ends(signature.strokes)
  for flourish in signature.flourishes {
    if flourish.dots.size < least_dots { continue }
    if flourish.loose == :both { ends.push(end_of(flourish.dots.reversed(), :flourish)) }
    if flourish.loose != :neither { ends.push(end_of(flourish.dots, :flourish)) }
  }

  ends.filter(
    end => is_outside(end, signature)
      and is_unused(end, signature)
      and has_room(end, signature.strokes)
  )
}

// Both ends of each stroke, whether or not they're free.
pub fn written_ends(strokes: [Stroke]) -> List<End> {
  claim every end in result {
    any stroke in strokes { is_end_of(stroke.dots, end.dot) }
  }

  var ends = List<End>()
  for stroke in strokes {
    if stroke.dots.size < least_dots { continue }
    ends.push(end_of(stroke.dots.reversed(), :letter))
    ends.push(end_of(stroke.dots, :letter))
  }

  ends
}

fn end_of(dots: [Dot], root: Root) -> End {
  tail = dots[dots.size - least_dots..].map(vector.of_dot)
  pose = sweeps.pose_at_end([tail[least_dots - 3], tail[least_dots - 1]])
  turn = sweeps.within_half_turn(pose.heading - (tail[2] - tail[0]).angle())
  spin: F64? = if root == :flourish and turn.abs() > 0.15 { turn.sign() } else { none }
  End { dot: dots[dots.size - 1], pose, spin, root }
}

fn End.ahead(self, distance: F64) -> Vector { @pose.place + toward(@pose.heading) * distance }

// The pen's way straight on from the end, for this many points.
pub fn End.onward(self, distance: F64) -> Move {
  Move { from: @dot, to: @ahead(distance).to_dot() }
}

fn is_outside(end: End, signature: Signature) -> Bool {
  signature.bodies.all(body => body.is_clear_of(end.onward(least_run), signature.nib))
}

fn is_unused(end: End, signature: Signature) -> Bool {
  not signature.flourishes.any(
    it => carries_on(it, end) or was_moved_off(it, end, signature.strokes)
  )
}

// The twin of a flourish begins within a rounding of its end, and not always at the very dot.
fn carries_on(flourish: Flourish, end: End) -> Bool {
  flourish.root != :apart and begins_within(1.0, flourish, end)
}

// Another nib may have bent a flourish away from its letter's end, and that end stays taken.
fn was_moved_off(flourish: Flourish, end: End, strokes: [Stroke]) -> Bool {
  flourish.root == :letter
    and begins_within(F64(most_bend), flourish, end)
    and not strokes.any(it => is_end_of(it.dots, flourish.dots[0]))
}

fn begins_within(points: F64, flourish: Flourish, end: End) -> Bool {
  flourish.dots.first() is some(start)
    and vector.of_dot(start).distance_to(end.pose.place) <= points
}

pub fn has_room(end: End, strokes: [Stroke]) -> Bool {
  ahead = end.ahead(14.0)
  strokes.all(stroke => stroke.dots.all(dot => vector.of_dot(dot).distance_to(ahead) > 12.0))
}

// Whether a flourish of this rank begins at an end of the handwriting, or of a humbler flourish.
pub fn is_extended_at(rank: Rank, signature: Signature) -> Bool {
  claim result
    == (any it in signature.flourishes { it.rank == rank and begins_at_an_end(it, signature) })

  signature.flourishes.any(flourish => {
    start = flourish.dots.first() else return false
    flourish.rank == rank
      and (signature.strokes.any(it => is_end_of(it.dots, start))
        or signature.flourishes.any(it => Int(it.rank) < Int(rank) and is_end_of(it.dots, start)))
  })
}

// The ranks that were signed, but extend no end, from the lowest up.
pub fn ranks_unextended(signature: Signature) -> List<Rank> {
  claim every rank: Rank {
    result.has(rank)
      == ((any it in signature.flourishes { it.rank == rank })
        and not (any it in signature.flourishes {
          it.rank == rank and begins_at_an_end(it, signature)
        }))
  }

  Rank.all.filter(
    rank => signature.flourishes.any(it => it.rank == rank) and not is_extended_at(rank, signature)
  )
}

spec fn begins_at_an_end(flourish: Flourish, signature: Signature) -> Bool {
  not flourish.dots.is_empty()
    and ((any stroke in signature.strokes { is_end_of(stroke.dots, flourish.dots[0]) })
      or (any earlier in signature.flourishes {
        Int(earlier.rank) < Int(flourish.rank) and is_end_of(earlier.dots, flourish.dots[0])
      }))
}

pub fn is_end_of(line: [Dot], dot: Dot) -> Bool { line.first() == dot or line.last() == dot }
