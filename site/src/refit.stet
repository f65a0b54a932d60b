// Draws a signature again with another nib. That changes which lines are thick, how far the ink
// reaches and the notches in the bodies, so each flourish has to pass the rules afresh.
import ./nib { Nib }
import ./notches
import ./signature { Flourish, Objection, Signature }

// A flourish that can't be drawn with the new nib, and the rule that it would break.
pub data Clash { flourish: Flourish, objection: Objection }

pub fn with_nib(signature: Signature, nib: Nib) -> Signature {
  claim if succeeds {
    result.nib == nib
      and result.strokes == signature.strokes
      and result.bodies == notches.notched_bodies(signature.strokes, nib)
      and result.flourishes == signature.flourishes
  }

  var redrawn = Signature(nib, signature.strokes)
  for flourish in signature.flourishes {
    if redrawn.add(flourish) is some(objection) { fail Clash { flourish, objection } }
  }

  redrawn
}
