// The brief's rules. Other files can't write a Signature's fields, and `add` is the only way to
// give it a flourish, so whatever proposes them needs no trust.
import ./body { Body }
import ./dots { Dot, Move, move_to }
import ./nib { Nib }
import ./notches
import ./ranks { Rank }

// What the pen wrote between touching the paper and leaving it.
pub data Stroke { dots: List<Dot> }

pub type Figure = underline | swash | garland | knot | ribbon | loop | crown | scroll | spiral

// A flourish carries on from the end of a letter or of another flourish, or else stands apart.
pub type Root = letter | flourish | apart

// Which ends of a flourish stop in mid-sweep, so that a later signing can carry them on.
pub type Loose = neither | last | both

pub data Flourish { rank: Rank, figure: Figure, root: Root, loose: Loose, dots: List<Dot> }

pub type Objection = enters_the_letters | thick_crosses_thick | out_of_turn

pub type Signature {
  pub readonly nib: Nib,
  pub readonly strokes: List<Stroke>,
  pub readonly bodies: List<Body>,
  pub readonly flourishes: List<Flourish>,
}
  // The handwriting is never altered, and so nor are the bodies that were found in it.
  claim every method {
    @strokes == old @strokes and @nib == old @nib and @bodies == old @bodies
  }
  // The name as written has no flourishes, and the signings follow in order of rank.
  claim every flourish in @flourishes { flourish.rank != :plain }
  claim every later in 0..@flourishes.size {
    every earlier in 0..later {
      Int(@flourishes[earlier].rank) <= Int(@flourishes[later].rank)
    }
  }
  // No flourish enters the main body of the letters.
  claim every flourish in @flourishes { keeps_out(flourish.dots, @bodies, @nib) }
  // No flourish lays a thick line across another, be it the handwriting's, its own or an earlier
  // flourish's.
  claim every flourish in @flourishes {
    every stroke in @strokes { crosses_lightly(flourish.dots, stroke.dots, @nib) }
  }
  claim every flourish in @flourishes { loops_lightly(flourish.dots, @nib) }
  claim every later in 0..@flourishes.size {
    every earlier in 0..later {
      crosses_lightly(@flourishes[later].dots, @flourishes[earlier].dots, @nib)
    }
  }
  // Nor do thick lines fork at an end, since two that left it in opposite ways would make a cross.
  claim every i, flourish in @flourishes {
    not forks(flourish.dots, @strokes, @flourishes[..i], @nib)
  }

spec fn keeps_out(dots: [Dot], bodies: [Body], nib: Nib) -> Bool {
  every body in bodies {
    every at in 1..dots.size { body.is_clear_of(move_to(dots, at), nib) }
  }
}

spec fn is_blot(top: Move, under: Move, nib: Nib) -> Bool {
  nib.is_thick(top) and nib.is_thick(under) and top.meets(under)
}

// Only a flourish's first move may touch a thick line, and only by carrying on from one of its
// ends.
spec fn crosses_lightly(later: [Dot], earlier: [Dot], nib: Nib) -> Bool {
  every at in 1..later.size {
    every over in 1..earlier.size {
      not is_blot(move_to(later, at), move_to(earlier, over), nib)
        or (at == 1 and joins(move_to(later, at), earlier, over))
    }
  }
}

spec fn loops_lightly(dots: [Dot], nib: Nib) -> Bool {
  every at in 1..dots.size {
    every over in 1..at {
      not is_blot(move_to(dots, at), move_to(dots, over), nib)
        or (over == at - 1 and move_to(dots, at).carries_on(move_to(dots, over)))
    }
  }
}

// Whether `over` is the line's first or last move, and `top` carries on from that end of the line.
fn joins(top: Move, line: [Dot], over: Int) -> Bool {
  require 1 <= over < line.size

  under = move_to(line, over)
  (over == line.size - 1 and top.carries_on(under))
    or (over == 1 and top.carries_on(under.reversed()))
}

// Whether a line sets off thickly from a dot where two others already have thick ends.
fn forks(dots: [Dot], strokes: [Stroke], earlier: [Flourish], nib: Nib) -> Bool {
  if dots.size < 2 or not nib.is_thick(move_to(dots, 1)) { return false }
  written = strokes.count(it => ends_thickly_at(it.dots, dots[0], nib))
  added = earlier.count(it => ends_thickly_at(it.dots, dots[0], nib))
  written + added > 1
}

fn ends_thickly_at(line: [Dot], dot: Dot, nib: Nib) -> Bool {
  if line.size < 2 { return false }
  (first, last) = (move_to(line, 1), move_to(line, line.size - 1))
  (first.from == dot and nib.is_thick(first)) or (last.to == dot and nib.is_thick(last))
}

// The bodies are found here, so that no caller can hand in those of some other handwriting.
pub fn Signature.new(nib: Nib, take strokes: List<Stroke>) -> Signature {
  claim result.nib == nib and result.strokes == strokes and result.flourishes.is_empty()
  claim result.bodies == notches.notched_bodies(strokes, nib)

  bodies = notches.notched_bodies(strokes, nib)
  Signature { nib, strokes, bodies, flourishes: [] }
}

pub fn Signature.rank(self) -> Rank {
  claim (result == :plain) == @flourishes.is_empty()
  claim every flourish in @flourishes { Int(flourish.rank) <= Int(result) }

  @flourishes.last()?.rank else :plain
}

// The flourishes that the signature had when it was signed at this rank.
pub fn Signature.flourishes_at(self, rank: Rank) -> List<Flourish> {
  claim result.size <= @flourishes.size
  claim every i, flourish in @flourishes {
    if Int(flourish.rank) <= Int(rank) { result.get(i) == flourish } else { i >= result.size }
  }

  @flourishes[..@count_up_to(Int(rank))]
}

fn Signature.count_up_to(self, level: Int) -> Size {
  claim result <= @flourishes.size
  claim every i, flourish in @flourishes { (i < result) == (Int(flourish.rank) <= level) }

  @flourishes.find_where(flourish => Int(flourish.rank) > level) else @flourishes.size
}

// Each signing keeps all the flourishes of the ones before, in their places.
pub proof fn grander_keeps_humbler(signature: Signature, humbler: Rank, grander: Rank) {
  require Int(humbler) <= Int(grander)
  claim every i, flourish in signature.flourishes_at(humbler) {
    signature.flourishes_at(grander).get(i) == flourish
  }
}

// The pad and the latest entry on the sheet lose nothing, and the name as written gains nothing.
pub proof fn all_show_at_its_own_rank(signature: Signature) {
  claim signature.flourishes_at(signature.rank()) == signature.flourishes
  claim signature.flourishes_at(:plain).is_empty()
}

// Adds the flourish, or says which rule it would break.
pub fn Signature.add(edit self, flourish: Flourish) -> Objection? {
  spec is_in_turn = flourish.rank != :plain and Int(flourish.rank) >= Int((old self).rank())
  claim result == if is_in_turn { (old self).objection_to(flourish.dots) } else { :out_of_turn }

  // No flourish is lost.
  claim @flourishes == if result is none { old @flourishes + [flourish] } else { old @flourishes }

  if flourish.rank == :plain or Int(flourish.rank) < Int(@rank()) { return :out_of_turn }
  objection = @objection_to(flourish.dots)
  if objection is none { @flourishes.push(flourish) }
  objection
}

pub spec fn Signature.accepts(self, flourish: Flourish) -> Bool {
  flourish.rank != :plain
    and Int(flourish.rank) >= Int(@rank())
    and @objection_to(flourish.dots) is none
}

// Whether `begun` is `whole` with just its first `count` flourishes.
pub spec fn is_begun_as(begun: Signature, whole: Signature, count: Int) -> Bool {
  begun.nib == whole.nib
    and begun.strokes == whole.strokes
    and begun.bodies == whole.bodies
    and 0 <= count <= whole.flourishes.size
    and begun.flourishes == whole.flourishes[..count]
}

// A signature can be built again from its own flourishes, since each is accepted in its turn.
pub proof fn accepts_the_next(begun: Signature, whole: Signature, count: Int) {
  require is_begun_as(begun, whole, count), count < whole.flourishes.size
  claim begun.accepts(whole.flourishes[count])
}

// Takes off all the flourishes of the latest signing and no others, so that it can be done again.
pub fn Signature.take_back(edit self) {
  claim @flourishes.size <= old @flourishes.size
  claim every i, flourish in old @flourishes {
    if flourish.rank == (old self).rank() {
      i >= @flourishes.size
    } else {
      @flourishes.get(i) == flourish
    }
  }

  claim (old self).rank() == :plain or Int(@rank()) < Int((old self).rank())

  @flourishes.truncate(@count_up_to(Int(@rank()) - 1))
}

pub fn Signature.objection_to(self, dots: [Dot]) -> Objection? {
  // A flourish is only refused if it does break a rule.
  spec is_light = loops_lightly(dots, @nib)
    and (every stroke in @strokes { crosses_lightly(dots, stroke.dots, @nib) })
    and (every other in @flourishes { crosses_lightly(dots, other.dots, @nib) })
    and not forks(dots, @strokes, @flourishes, @nib)
  claim (result == :enters_the_letters) == not keeps_out(dots, @bodies, @nib)
  claim (result is none) == (keeps_out(dots, @bodies, @nib) and is_light)
  claim result != :out_of_turn

  if @bodies.any(body => enters(dots, body, @nib)) { return :enters_the_letters }
  is_blotted = blots_itself(dots, @nib)
    or @strokes.any(stroke => blots(dots, stroke.dots, @nib))
    or @flourishes.any(other => blots(dots, other.dots, @nib))
    or forks(dots, @strokes, @flourishes, @nib)
  if is_blotted { :thick_crosses_thick } else { none }
}

fn enters(dots: [Dot], body: Body, nib: Nib) -> Bool {
  claim result == not (every at in 1..dots.size { body.is_clear_of(move_to(dots, at), nib) })

  for at in 1..dots.size {
    if not body.is_clear_of(move_to(dots, at), nib) { return true }
  }

  false
}

fn blots(later: [Dot], earlier: [Dot], nib: Nib) -> Bool {
  claim result == not crosses_lightly(later, earlier, nib)

  for at in 1..later.size {
    top = move_to(later, at)
    if not nib.is_thick(top) { continue }
    for over in 1..earlier.size {
      under = move_to(earlier, over)
      if top.meets(under) and nib.is_thick(under) and not (at == 1 and joins(top, earlier, over)) {
        return true
      }
    }
  }

  false
}

fn blots_itself(dots: [Dot], nib: Nib) -> Bool {
  claim result == not loops_lightly(dots, nib)

  for at in 1..dots.size {
    top = move_to(dots, at)
    if not nib.is_thick(top) { continue }
    for over in 1..at {
      under = move_to(dots, over)
      if top.meets(under)
          and nib.is_thick(under)
          and not (over == at - 1 and top.carries_on(under)) {
        return true
      }
    }
  }

  false
}
