// What can be worked out from a guest's saved text. It's slow, so workers do it for the list and
// for Sign everyone. Opening a guest reads only that one, and does so on the page's thread.
import json
import ./ends
import ./keepsake { Keepsake }
import ./likeness { Likeness }
import ./ranks { Rank }
import ./scribe
import ./signature { Signature }

// The ink is chosen for the whole list, so a guest's own is never used.
pub fn text_of(signature: Signature) -> Text { json.encode(keepsake.of(signature, :black)) }

pub fn signature_in(text: Str) -> Signature? { (try json.try_decode<Keepsake>(text)).signature() }

// `lost` is how many saved flourishes broke a rule, and were left out. The ranks that are
// `unextended` found no free end.
pub data Guest { likeness: Likeness, lost: Int, unextended: List<Rank> }

pub fn from_text(text: Str) -> Guest? {
  kept = try json.try_decode<Keepsake>(text)
  signature = kept.signature()
  Guest {
    likeness: try likeness.of(signature),
    lost: kept.flourishes.size - signature.flourishes.size,
    unextended: ends.ranks_unextended(signature),
  }
}

// `text` is none if there's nothing new to save.
pub data Signed { text: Text?, has_reached: Bool }

pub fn signed_up_to(text: Str, rank: Rank, seed: Int) -> Signed {
  before = signature_in(text) else return Signed { text: none, has_reached: false }
  after = raised(before, rank, seed)
  Signed {
    text: if after.rank() == before.rank() { none } else { text_of(after) },
    has_reached: Int(after.rank()) >= Int(rank),
  }
}

// Signs rank by rank, as the pad does, and stops short if a signing finds nothing to add.
fn raised(before: Signature, rank: Rank, seed: Int) -> Signature {
  claim result.strokes == before.strokes and result.nib == before.nib
  claim every i, flourish in before.flourishes { result.flourishes.get(i) == flourish }
  claim if Int(before.rank()) >= Int(rank) {
    result == before
  } else {
    Int(result.rank()) <= Int(rank)
  }

  var signature = copy before
  for next in Int(before.rank()) + 1..=Int(rank) {
    _ = scribe.sign(edit signature, seed + next)
    if Int(signature.rank()) != next { break }
  }

  signature
}
