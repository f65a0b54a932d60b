// Finds the stroke ends that a flourish could carry on from.
import ./dots { Dot, Move }
import ./signature { Root, Signature }
import ./vector { Vector, toward }

// `heading` is the way that the pen would go on.
pub data End { place: Vector, heading: F64, root: Root }

// A stroke with fewer dots than this is the dot of an i, or a comma.
const least_dots = 10

// An end is free if it's outside the main body, has open paper ahead, and hasn't been used.
pub fn free_ends(signature: Signature) -> List<End> {
  var ends = List<End>()
  for stroke in signature.strokes {
    if stroke.dots.size < least_dots { continue }
    ends.push(end_of(stroke.dots.reversed(), :letter))
    ends.push(end_of(stroke.dots, :letter))
  }

  for flourish in signature.flourishes {
    if flourish.is_open and flourish.dots.size >= least_dots {
      ends.push(end_of(flourish.dots, :flourish))
    }
  }

  ends.filter(
    end => is_outside(end, signature) and is_unused(end, signature) and has_room(end, signature)
  )
}

fn end_of(dots: [Dot], root: Root) -> End {
  (before, place) = (vector.of_dot(dots[dots.size - 3]), vector.of_dot(dots[dots.size - 1]))
  End { place, heading: (place - before).angle(), root }
}

fn End.ahead(self, distance: F64) -> Vector { @place + toward(@heading) * distance }

fn is_outside(end: End, signature: Signature) -> Bool {
  onward = Move { from: end.place.to_dot(), to: end.ahead(8.0).to_dot() }
  signature.bodies.all(body => body.is_clear_of(onward, signature.nib))
}

fn is_unused(end: End, signature: Signature) -> Bool {
  not signature.flourishes.any(flourish => flourish.dots.first() == end.place.to_dot())
}

fn has_room(end: End, signature: Signature) -> Bool {
  ahead = end.ahead(14.0)
  signature.strokes.all(
    stroke => stroke.dots.all(dot => vector.of_dot(dot).distance_to(ahead) > 12.0)
  )
}
