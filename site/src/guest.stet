// What can be worked out from a guest's saved text. It's slow, so it's done off the page's thread.
import json
import ./keepsake { Keepsake }
import ./likeness { Likeness }
import ./signature { Signature }

// The ink is chosen for the whole list, so a guest's own is never used.
pub fn text_of(signature: Signature) -> Text { json.encode(keepsake.of(signature, :black)) }

pub fn signature_in(text: Str) -> Signature? { (try json.try_decode<Keepsake>(text)).signature() }

// `lost` is how many saved flourishes broke a rule, and were left out.
pub data Guest { likeness: Likeness, lost: Int }

pub fn from_text(text: Str) -> Guest? {
  kept = try json.try_decode<Keepsake>(text)
  signature = kept.signature()
  Guest {
    likeness: try likeness.of(signature),
    lost: kept.flourishes.size - signature.flourishes.size,
  }
}
