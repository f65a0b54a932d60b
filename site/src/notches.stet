// A printed letter stops on the very edge of the main body, where no flourish could begin. So where
// the pen comes in or goes out at a corner of the writing, with open paper beyond, that corner is
// cut from the body. The rest of the letter stays inside.
import ./baseline
import ./body { Body, Notch, holds }
import ./dots { Dot, Move, steps_per_point }
import ./ends { is_end_of, least_run }
import ./nib { Nib }
import ./signature { Stroke }

// In the units of a Dot, an end has to be within `side` of the body's left or right, and the only
// ink that its notch may uncover is within `tip` of it.
const side = 21 * steps_per_point
const tip = 12 * steps_per_point

// An end may lie under the loop of a leaning l, so it gets this long a way out if there's room.
const long_run = 24.0

// The bodies that flourishes keep out of. A line's body is in several parts if it has a notch.
pub fn notched_bodies(strokes: [Stroke], nib: Nib) -> List<Body> {
  claim are_cut_from(result, baseline.bodies_of(strokes), strokes)

  var bodies = List<Body>()
  wholes = baseline.bodies_of(strokes)
  for whole in wholes {
    bodies.extend(notched(whole, ways_out_of(whole, strokes), strokes, nib))
  }

  bodies
}

// Nothing is added to a body, and no ink loses its cover but the tips of strokes.
spec fn are_cut_from(parts: [Body], wholes: [Body], strokes: [Stroke]) -> Bool {
  parts.size >= wholes.size
    and (every part in parts {
      any whole in wholes { part.lies_in(whole) }
    })
    and (every whole in wholes { keeps_cover(parts, whole, strokes) })
}

spec fn keeps_cover(parts: [Body], whole: Body, strokes: [Stroke]) -> Bool {
  every stroke in strokes {
    every dot in stroke.dots {
      not holds(whole, dot.x, dot.y, 1)
        or (any part in parts { holds(part, dot.x, dot.y, 1) })
        or is_a_tip(dot, strokes)
    }
  }
}

spec fn is_a_tip(dot: Dot, strokes: [Stroke]) -> Bool {
  any stroke in strokes {
    any end in stroke.dots { is_end_of(stroke.dots, end) and is_near(dot, end) }
  }
}

// Where the pen comes in or goes out, with open paper ahead.
fn ways_out_of(whole: Body, strokes: [Stroke]) -> List<Move> {
  claim every way in result {
    any stroke in strokes { is_end_of(stroke.dots, way.from) }
  }

  ends.written_ends(strokes)
    .filter(end => min(end.dot.x - whole.left, whole.right - end.dot.x) <= side)
    .filter(end => ends.has_room(end, strokes))
    .flat_map(end => [end.onward(long_run), end.onward(least_run)])
}

fn notched(whole: Body, ways: [Move], strokes: [Stroke], nib: Nib) -> List<Body> {
  proved require every way in ways {
    any stroke in strokes { is_end_of(stroke.dots, way.from) }
  }

  claim not result.is_empty() and keeps_cover(result, whole, strokes)
  claim every part in result { part.lies_in(whole) }

  var parts: List<Body> = [whole]
  for way in ways {
    invariant not parts.is_empty() and keeps_cover(parts, whole, strokes)
    invariant every part in parts { part.lies_in(whole) }

    if parts.all(part => part.is_clear_of(way, nib)) { continue }
    notch = whole.notch_for(way, nib)
    if not is_open(notch, way.from, strokes) { continue }
    rest = parts.flat_map(part => part.without(notch))

    // Some of the body has to keep its full height, or notches could eat away a very short name's.
    if rest.any(it => it.top == whole.top and it.baseline == whole.baseline) { parts = rest }
  }

  parts
}

fn is_open(notch: Notch, end: Dot, strokes: [Stroke]) -> Bool {
  strokes.all(stroke => stroke.dots.all(dot => not notch.has(dot) or is_near(dot, end)))
}

fn is_near(dot: Dot, end: Dot) -> Bool {
  (dx, dy) = (dot.x - end.x, dot.y - end.y)
  dx * dx + dy * dy <= tip * tip
}

// A flourish that kept out of the bodies before they had notches still does.
pub proof fn notches_refuse_nothing(strokes: [Stroke], nib: Nib, move: Move) {
  require every whole in baseline.bodies_of(strokes) { whole.is_clear_of(move, nib) }
  claim every part in notched_bodies(strokes, nib) { part.is_clear_of(move, nib) }
}
