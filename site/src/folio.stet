// The signature that's being worked on, and its earlier states. Other files can't write the field,
// so these methods are all that can happen to it.
import extra/undo { History }
import ./ends { is_end_of }
import ./keepsake { Keepsake }
import ./nib { Nib }
import ./ranks { Rank }
import ./refit
import ./scribe { Rejection, has_grown }
import ./signature { Signature, Stroke }
import ./source { Source }
import ./wording

// Undo brings back whose name it was too, or Keep changes could give one guest another's name.
data State { signature: Signature, opening: Int? }

// A state names its Source by `opening`, and doesn't hold it, since keeping one state of a copy
// brings all of them up to date.
pub type Folio {
  pub readonly signature: Signature,
  opening: Int?,
  sources: List<Source>,
  history: History<State>,
}
  claim every i, source in @sources { source.opening == i }
  // However a Folio was made, it has room for every step, so Undo forgets none.
  claim @history.max_steps == Size.largest()
  // No stroke is altered or lost, and once a name is signed, it gains none.
  claim every pub method except [begin_again, open, undo, redo] {
    keeps_handwriting(@signature, old @signature)
  }
  // A name gets another nib only when one is asked for.
  claim every pub method except [open, undo, redo, change_nib] {
    @signature.nib == old @signature.nib
  }
  // No flourish is altered or lost either, unless it's to be tried again or bent for another nib.
  claim every pub method except [begin_again, open, undo, redo, try_another, change_nib] {
    keeps_flourishes(@signature, old @signature, (old @signature).rank())
  }
  // Whatever changes the signature, Undo brings it back exactly. Opening a guest takes a step more
  // for each signing.
  claim every pub method except [open, undo] {
    @state() == (old self).state() or @undone() == (old self).state()
  }
  // Working on a name never makes it another guest's.
  claim every pub method except [begin_again, open, undo, redo] {
    @opening == old @opening and @source()?.guest == (old self).source()?.guest
  }
  // Only keeping a copy makes it pass for a newer edition than the one that was opened.
  claim every pub method except [mark_kept] {
    every i, source in old @sources { @sources.get(i) == source }
  }

fn Folio.state(self) -> State { State { signature: @signature, opening: @opening } }

pub fn Folio.source(self) -> Source? { @sources.get(try @opening) }

spec fn keeps_handwriting(now: Signature, before: Signature) -> Bool {
  (every i, stroke in before.strokes { now.strokes.get(i) == stroke })
    and (before.flourishes.is_empty() or now.strokes == before.strokes)
}

spec fn keeps_flourishes(now: Signature, before: Signature, up_to: Rank) -> Bool {
  every i, flourish in before.flourishes {
    if Int(flourish.rank) <= Int(up_to) { now.flourishes.get(i) == flourish }
  }
}

// A flourish of the latest signing begins at an end that was there before the press, or else the
// page's line about that signing says that it found none.
spec fn extends_or_owns_up(now: Signature, before: Signature) -> Bool {
  wording.latest_signing(now).ends_with(wording.no_free_end)
    or (any flourish in now.flourishes {
      flourish.rank == now.rank()
        and not flourish.dots.is_empty()
        and ((any stroke in before.strokes { is_end_of(stroke.dots, flourish.dots[0]) })
          or (any earlier in before.flourishes {
            Int(earlier.rank) < Int(flourish.rank) and is_end_of(earlier.dots, flourish.dots[0])
          }))
    })
}

// After a reload, the signings can still be undone one by one.
pub fn Folio.new(kept: Keepsake) -> Folio {
  claim result.signature == kept.signature()
  claim result.signature.strokes.is_empty() or result.source() == kept.source()

  signature = kept.signature()
  sources: List<Source> = if kept.source() is some(source) { [source] } else { [] }
  opening: Int? = if signature.strokes.is_empty() or sources.is_empty() { none } else { 0 }
  var history = History<State>.new(max_steps: Size.largest())
  for step in steps_up_to(signature) { history.record(State { signature: step, opening }) }
  Folio { signature, opening, sources, history }
}

// The name as it was before each of its signings, with the unsigned name first.
fn steps_up_to(signature: Signature) -> List<Signature> {
  claim result.is_empty() == signature.flourishes.is_empty()

  var earlier = copy signature, steps = List<Signature>()
  while not earlier.flourishes.is_empty() {
    earlier.take_back()
    steps.push(earlier)
  }

  steps.reversed()
}

// A guest is copied as if it were written and then signed, so that its signings can be undone too.
pub fn Folio.open(edit self, take signature: Signature, guest: Text, edition: Text) {
  claim @signature == signature
  claim @source() is some(source) and source.guest == guest and source.edition == edition
  claim if signature.flourishes.is_empty() {
    @state() == (old self).state() or @undone() == (old self).state()
  }

  steps = steps_up_to(signature)

  // If this copy begins just as the pad is, it's the same one, and Undo needs no step for that.
  is_same_copy = @source() is some(source)
    and source.guest == guest
    and not source.is_behind(edition)
    and @signature == (steps.first() else signature)
  opening: Int? = if is_same_copy { copy @opening } else { @sources.size }
  if not is_same_copy {
    @sources.push(Source { opening: @sources.size, guest, edition })
  }

  for step in steps { _ = @change_to(step, opening) }
  _ = @change_to(signature, opening)
}

// This copy has replaced its guest, which now has this edition. It may have left the pad meanwhile.
pub fn Folio.mark_kept(edit self, kept: Source, edition: Text) {
  claim @state() == (old self).state()
  claim every i, source in old @sources {
    @sources.get(i) == (if i == kept.opening { Source { ..source, edition } } else { source })
  }

  @sources[kept.opening].edition = edition
}

// Each of the changes below says whether it made any difference.

pub fn Folio.begin_again(edit self, take strokes: List<Stroke>) -> Bool {
  claim @signature.strokes == strokes and @signature.flourishes.is_empty()
  claim @source() is none

  @change_to(Signature(@signature.nib, strokes), none)
}

pub fn Folio.write(edit self, stroke: Stroke) -> Bool {
  claim if (old @signature).rank() == :plain {
    @signature.strokes == old @signature.strokes + [stroke]
  }

  @signature.rank() == :plain
    and @change_to(Signature(@signature.nib, @signature.strokes + [stroke]), copy @opening)
}

// This fails if a flourish would break a rule with the new nib, even when it's bent a little.
pub fn Folio.change_nib(edit self, nib: Nib) -> Bool {
  claim @signature.strokes == old @signature.strokes
  claim @signature.rank() == (old @signature).rank()
  claim refit.is_same_design(@signature.flourishes, old @signature.flourishes)
  claim if succeeds {
    @signature.nib == nib and result == (nib != old @signature.nib)
  }

  claim if fails or nib == old @signature.nib { identical(self, old self) }
  claim if (old @signature).rank() == :plain { succeeds }
  claim if succeeds and result { @signature == refit.with_nib(old @signature, nib) }

  nib != @signature.nib and @change_to(refit.with_nib(@signature, nib), copy @opening)
}

// Returns the drafts that were rejected, or none if nothing could be added.
pub fn Folio.sign(edit self, seed: Int) -> List<Rejection>? {
  claim has_grown(@signature, old @signature, (old @signature).rank().next())
  claim if result is none {
    @signature == old @signature
  } else {
    @signature.rank() == (old @signature).rank().next()
  }

  claim result is none or extends_or_owns_up(@signature, old @signature)

  @promote(@signature, try @signature.rank().next(), seed)
}

// Signs at the same rank again. All that can change is the flourishes of that rank.
pub fn Folio.try_another(edit self, seed: Int) -> List<Rejection>? {
  spec latest = (old @signature).rank()
  claim @signature.rank() == latest
  claim every i, flourish in old @signature.flourishes {
    if flourish.rank != latest { @signature.flourishes.get(i) == flourish }
  }

  claim every i, flourish in @signature.flourishes {
    if flourish.rank != latest { (old @signature).flourishes.get(i) == flourish }
  }

  claim if result is none { @signature == old @signature }
  claim result is none or extends_or_owns_up(@signature, old @signature)

  rank = @signature.rank()
  if rank == :plain { return none }
  var humbler = copy @signature
  humbler.take_back()
  @promote(humbler, rank, seed)
}

fn Folio.promote(edit self, take signature: Signature, rank: Rank, seed: Int) -> List<Rejection>? {
  require Int(rank) > Int(signature.rank())

  rejected = scribe.sign_as(edit signature, rank, seed)
  if signature.rank() != rank { return none }
  _ = @change_to(signature, copy @opening)
  rejected
}

fn Folio.change_to(edit self, take signature: Signature, opening: Int?) -> Bool {
  if signature == @signature and opening == @opening { return false }
  @history.record(State {
    signature: replace(edit @signature, signature),
    opening: replace(edit @opening, opening),
  })

  true
}

pub fn Folio.can_undo(self) -> Bool { @history.can_undo() }
pub fn Folio.can_redo(self) -> Bool { @history.can_redo() }

pub fn Folio.undo(edit self) -> Bool {
  claim @state() == (old self).undone()
  claim if result { @redone() == (old self).state() } else { @state() == (old self).state() }

  var state = @state()
  has_changed = @history.undo(edit state)
  @become(state)
  has_changed
}

pub fn Folio.redo(edit self) -> Bool {
  claim @state() == (old self).redone()

  var state = @state()
  has_changed = @history.redo(edit state)
  @become(state)
  has_changed
}

fn Folio.become(edit self, state: State) {
  @signature = state.signature
  @opening = state.opening
}

// What Undo and Redo would bring back. These are only for the claims.
fn Folio.undone(self) -> State {
  var history = copy @history, state = @state()
  history.undo(edit state)
  state
}

fn Folio.redone(self) -> State {
  var history = copy @history, state = @state()
  history.redo(edit state)
  state
}
