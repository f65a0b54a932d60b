// Signs a name at its next rank. The scribe only proposes: it drafts each ornament many times, and
// offers the drafts to the Signature, best first, until one is accepted.
import ./dice { Dice }
import ./dots { Dot, move_to }
import ./drafts { Draft }
import ./ends { End }
import ./feet
import ./frame { Frame }
import ./judge { Judge }
import ./ornaments { Ornament }
import ./ranks { Rank }
import ./signature { Flourish, Objection, Root, Signature, Stroke }

// A draft that looked better than the one that was kept, but broke a rule.
pub data Rejection { dots: List<Dot>, objection: Objection }

// `grown` is `earlier` with nothing changed, but for some more flourishes of this rank.
pub spec fn has_grown(grown: Signature, earlier: Signature, rank: Rank?) -> Bool {
  count = earlier.flourishes.size
  grown.strokes == earlier.strokes
    and grown.nib == earlier.nib
    and grown.bodies == earlier.bodies
    and grown.flourishes.size >= count
    and (every i in 0..count { grown.flourishes[i] == earlier.flourishes[i] })
    and (every i in count..grown.flourishes.size { grown.flourishes[i].rank == rank })
}

// This adds nothing to blank paper, or to an emperor's signature.
pub fn sign(edit signature: Signature, seed: Int) -> List<Rejection> {
  // The handwriting is never altered, and each signing keeps all the flourishes of the one before.
  claim has_grown(signature, old signature, (old signature).rank().next())

  sign_as(edit signature, signature.rank().next() else return [], seed)
}

// The rank needn't be the very next, since a saved signing may have been refused as it was read.
pub fn sign_as(edit signature: Signature, rank: Rank, seed: Int) -> List<Rejection> {
  claim has_grown(signature, old signature, rank)

  if signature.bodies.is_empty() { return [] }

  unsigned = copy signature
  var scribe = Scribe(signature, rank, seed)
  scribe.add_all_due(edit signature)

  // If the rank's own ornaments all had to stand apart, a free end gets a spiral.
  if not ends.is_extended_at(rank, signature) { scribe.add_best(:finial, edit signature) }

  // If they left no room for one, the spiral goes first, however cramped it has to be.
  if not ends.is_extended_at(rank, signature) and not scribe.ends.is_empty() {
    signature = unsigned
    scribe = Scribe(signature, rank, seed)
    scribe.add_best(:sprig, edit signature)
    scribe.add_all_due(edit signature)
  }

  scribe.rejections
}

// `ends` are those that were free before this signing. Its own are left for the next.
type Scribe {
  rank: Rank,
  frame: Frame,
  judge: Judge,
  ends: List<End>,
  feet: List<Dot>,
  dice: Dice,
  rejections: List<Rejection> = [],
}

fn Scribe.new(signature: Signature, rank: Rank, seed: Int) -> Scribe {
  frame = Frame(signature)
  judge = Judge(signature, frame)
  (free, last_feet) = (ends.free_ends(signature), feet.feet_of(signature.strokes))
  Scribe { rank, frame, judge, ends: free, feet: last_feet, dice: Dice(seed) }
}

fn Scribe.add_all_due(edit self, edit signature: Signature) {
  claim @rank == old @rank and has_grown(signature, old signature, @rank)

  for ornament in ornaments.due_to(@rank) { @add_best(ornament, edit signature) }
}

fn Scribe.add_best(edit self, ornament: Ornament, edit signature: Signature) {
  claim @rank == old @rank and has_grown(signature, old signature, @rank)

  lines = @best_allowed(ornament, signature)
  for (root, dots) in lines {
    flourish = Flourish { rank: @rank, figure: ornament.figure, root, loose: ornament.loose, dots }
    if signature.add(flourish) is none { @judge.note(@frame.curve_of(dots)) }
  }
}

// The lines of the best draft that breaks no rule. Half of a pair would spoil the balance, so if
// either half is rejected, both are.
fn Scribe.best_allowed(
  edit self,
  ornament: Ornament,
  signature: Signature,
) -> List<(Root, List<Dot>)> {
  for draft in @drafts_of(ornament, signature) {
    lines = draft.lines.map(line => @frame.dots_of(line))
    rejected =
      lines.filter_map(dots => Rejection { dots, objection: try signature.objection_to(dots) })
    if rejected.first() is some(rejection) {
      @rejections.push(rejection)
    } else if not lines.any(dots => runs_across(dots, signature.strokes)) {
      return lines.map(dots => (draft.root, dots))
    }
  }

  []
}

// The rules let thin and thick cross anywhere outside the body. But that may be on the tip of a
// small letter, so the scribe touches the handwriting only at the end that it sets off from.
fn runs_across(dots: [Dot], strokes: [Stroke]) -> Bool {
  for stroke in strokes {
    first_move = if ends.is_end_of(stroke.dots, dots[0]) { 2 } else { 1 }
    for over in 1..stroke.dots.size {
      under = move_to(stroke.dots, over)
      for at in first_move..dots.size {
        if move_to(dots, at).meets(under) { return true }
      }
    }
  }

  false
}

// The best come first.
fn Scribe.drafts_of(edit self, ornament: Ornament, signature: Signature) -> List<Draft> {
  attempts = if ornament.figure == :spiral { 120 } else { 360 }
  free = ends.free_ends(signature)
    .filter(end => @ends.has(end))
    .map(end => End { ..end, pose: @frame.pose_of(end.pose) })
  exits = free.filter(end => @feet.has(end.dot)).map(feet.exit_from)
  starts = free.filter(end => not @feet.has(end.dot)) + exits.map(exit => exit.end)
  var judged = List<(F64, Draft)>()
  for _ in 0..attempts {
    rough = drafts.attempt(ornament, @frame.span, starts, @judge.space, edit @dice) else continue
    draft = feet.led_in(rough, exits) else continue
    cost = @judge.cost_of(draft) else continue
    judged.push((cost, draft))
  }

  judged.sort_by(it => it.0.ordered_bits())
  judged.map(it => it.1)
}
