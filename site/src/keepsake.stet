// What the browser keeps between visits. Anyone could have edited it, so it's plain data, and each
// flourish has to pass the rules again on its way back in.
import json { Json }
import ./notches
import ./signature { Flourish, Signature, Stroke, accepts_the_next, is_begun_as }
import ./source { Source }
import ./stationery { Cut, Inkwell }

// `guest` and `edition` are just how a Source is saved. Other files go by `of` and `source`.
pub data Keepsake {
  cut: Cut = Cut {},
  inkwell: Inkwell = :crimson,
  strokes: List<Stroke> = [],
  flourishes: List<Flourish> = [],
  guest: Text? = none,
  edition: Text? = none,
}

pub Keepsake is Json

pub fn of(signature: Signature, inkwell: Inkwell, source: Source? = none) -> Keepsake {
  claim result.strokes == signature.strokes and result.flourishes == signature.flourishes
  claim result.source() == source.map(it => Source { ..it, opening: 0 })

  cut = stationery.cut_of(signature.nib)
  Keepsake {
    cut,
    inkwell,
    strokes: signature.strokes,
    flourishes: signature.flourishes,
    guest: source?.guest,
    edition: source?.edition,
  }
}

// The copy that was saved is the first that a reloaded pad has.
pub fn Keepsake.source(self) -> Source? {
  Source { opening: 0, guest: try @guest, edition: @edition }
}

// Takes the other's edition, but only if it has the same name, as a copy of the same guest.
pub fn Keepsake.catch_up_with(edit self, other: Keepsake) {
  is_same_name = @cut == other.cut and @strokes == other.strokes and @flourishes == other.flourishes
  if is_same_name and @guest == other.guest { @edition = other.edition }
}

// Whether this is the keepsake of a name that a pen wrote, with one of the page's nibs.
spec fn Keepsake.is_of(self, original: Signature) -> Bool {
  @cut.nib() == original.nib
    and @strokes == original.strokes
    and @flourishes == original.flourishes
    and original.bodies == notches.notched_bodies(@strokes, original.nib)
    and not @strokes.is_empty()
    and (every stroke in @strokes { stroke.dots.size > 1 })
}

pub fn Keepsake.signature(self) -> Signature {
  // A signature comes back just as it was kept, and nothing comes back that wasn't kept.
  claim every original: Signature {
    if @is_of(original) { result == original }
  }

  claim every stroke in result.strokes { @strokes.has(stroke) }
  claim every flourish in result.flourishes { @flourishes.has(flourish) }

  strokes = @strokes.filter(stroke => stroke.dots.size > 1)
  var restored = Signature(@cut.nib(), strokes)
  if strokes.is_empty() { return restored }
  for i, flourish in @flourishes {
    invariant every kept in restored.flourishes { @flourishes.has(kept) }
    invariant every original: Signature {
      if @is_of(original) { is_begun_as(restored, original, i) }
    }

    prove every original: Signature {
      if @is_of(original) { restored.accepts(flourish) }
    } by {
      if @is_of(original) { accepts_the_next(restored, original, i) }
    }

    _ = restored.add(flourish)
  }

  restored
}
