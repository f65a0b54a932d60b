// Draws a signature again with another nib. That changes which lines are thick, how far the ink
// reaches and the notches in the bodies, so each flourish has to pass the rules afresh.
import ./bends
import ./dots { Dot, steps_per_point }
import ./ends
import ./nib { Nib, most_bend }
import ./notches
import ./ranks { Rank }
import ./signature { Flourish, Objection, Signature, Stroke, accepts_the_next }

// A flourish that can't be drawn with the new nib, and the rule that it would break.
pub data Clash { flourish: Flourish, objection: Objection }

pub fn with_nib(signature: Signature, nib: Nib) -> Signature {
  claim if succeeds {
    result.nib == nib
      and result.strokes == signature.strokes
      and result.bodies == notches.notched_bodies(signature.strokes, nib)
      and is_same_design(result.flourishes, signature.flourishes)
  }

  // If the rules allow the very same flourishes with this nib, it isn't refused, and no dot moves.
  claim every whole: Signature {
    if is_made_of(whole, nib, signature.strokes, signature.flourishes) {
      succeeds and result == whole
    }
  }

  // No signing comes to say that it found no free end.
  claim every rank: Rank {
    if succeeds and ends.is_extended_at(rank, signature) { ends.is_extended_at(rank, result) }
  }

  redrawn = drawn(nib, signature.strokes, signature.flourishes) catch _ {
    drawn(nib, signature.strokes, bent(signature, nib))
  }

  // A flourish may be moved off its end to clear the letters, but not if its signing has no other.
  for rank in Rank.all {
    if ends.is_extended_at(rank, signature) and not ends.is_extended_at(rank, redrawn) {
      fail Clash { flourish: moved_off(rank, signature, redrawn), objection: :enters_the_letters }
    }
  }

  redrawn
}

// The last flourish up to this rank whose start was moved.
fn moved_off(rank: Rank, before: Signature, after: Signature) -> Flourish {
  before.flourishes_at(rank).last_where(was => {
    not after.flourishes.any(it => it.rank == was.rank and it.dots.first() == was.dots.first())
  }) else panic("only a start that moves can undo a join")
}

// It has the same flourishes at the same ranks, and no dot is over 14 points from where it was.
pub spec fn is_same_design(now: [Flourish], before: [Flourish]) -> Bool {
  // A Dot counts in tenths of a point. This doesn't use `most_bend`, since it's the check on that.
  fourteen_points = 140
  now.size == before.size
    and (every i, flourish in before {
      now[i] == Flourish { ..flourish, dots: now[i].dots }
        and now[i].dots.size == flourish.dots.size
        and (every at, was in flourish.dots {
          dx = now[i].dots[at].x - was.x
          dy = now[i].dots[at].y - was.y
          dx * dx + dy * dy <= fourteen_points * fourteen_points
        })
    })
}

spec fn is_made_of(whole: Signature, nib: Nib, strokes: [Stroke], flourishes: [Flourish]) -> Bool {
  whole.nib == nib
    and whole.strokes == strokes
    and whole.bodies == notches.notched_bodies(strokes, nib)
    and whole.flourishes == flourishes
}

fn drawn(nib: Nib, strokes: [Stroke], flourishes: [Flourish]) -> Signature {
  claim if succeeds { is_made_of(result, nib, strokes, flourishes) }
  claim every whole: Signature {
    if is_made_of(whole, nib, strokes, flourishes) { succeeds and result == whole }
  }

  var signature = Signature(nib, strokes)
  for i, flourish in flourishes {
    invariant is_made_of(signature, nib, strokes, flourishes[..i])

    prove every whole: Signature {
      if is_made_of(whole, nib, strokes, flourishes) { signature.accepts(flourish) }
    } by {
      if is_made_of(whole, nib, strokes, flourishes) { accepts_the_next(signature, whole, i) }
    }

    if signature.add(flourish) is some(objection) { fail Clash { flourish, objection } }
  }

  signature
}

// A flourish that would have to bend too far is left as it was, for the rules to refuse.
fn bent(signature: Signature, nib: Nib) -> List<Flourish> {
  claim is_same_design(result, signature.flourishes)

  flourishes = signature.flourishes
  lines = bends.eased(flourishes, Signature(nib, signature.strokes))
  List.filled_by(flourishes.size, i => {
    flourish = flourishes[i]
    if is_close(lines[i], flourish.dots) {
      Flourish { ..flourish, dots: lines[i] }
    } else {
      flourish
    }
  })
}

fn is_close(line: [Dot], original: [Dot]) -> Bool {
  if line.size != original.size { return false }
  furthest = most_bend * steps_per_point
  for at, was in original {
    (dx, dy) = (line[at].x - was.x, line[at].y - was.y)
    if dx * dx + dy * dy > furthest * furthest { return false }
  }

  true
}
