import ./dots { Dot, Move }

pub type Reach = Int where 0 <= it <= 200

// A flat nib, held at a steady slant. Its right corner is `across` to the right of its middle and
// `up` above it, in the units of a Dot, and its left corner is opposite.
pub data Nib { across: Reach, up: Reach }

// A nib moving edgewise still leaves a hairline, so all ink has an outline that's this wide, in the
// units of a Dot. The page, the downloads and the proof about the body all take it from here.
pub const outline_width = 13

// A change of nib moves no dot of a flourish over this many points, the usual nib's breadth.
pub const most_bend = 14

// How far it is from the nib's middle toward its right corner, in thousandths of the way.
pub const whole_nib = 1000
pub type Share = Int where -whole_nib <= it <= whole_nib

// A corner of a shape that's drawn, in the units of a Dot.
pub data Spot { x: Int, y: Int }

// A place on the nib's edge while its middle is at a dot. It's rounded to the nearest unit.
pub fn Nib.spot_at(self, dot: Dot, share: Share) -> Spot {
  claim (whole_nib * (result.x - dot.x) - share * @across).abs() <= whole_nib / 2
  claim (whole_nib * (dot.y - result.y) - share * @up).abs() <= whole_nib / 2

  Spot { x: dot.x + share_of(@across, share), y: dot.y - share_of(@up, share) }
}

fn share_of(reach: Reach, share: Share) -> Int {
  length = (reach * share.abs() + whole_nib / 2) / whole_nib
  if share < 0 { -length } else { length }
}

// Says how much of the nib's edge a move drags across the paper, and which face of it leads. The
// line's breadth is twice this, over the move's length.
pub fn Nib.drag(self, move: Move) -> Int {
  @across * (move.to.y - move.from.y) + @up * (move.to.x - move.from.x)
}

// A line is thick if it's more than half as broad as the nib. That's any line that runs more than
// 30° away from the nib's own slant.
pub fn Nib.is_thick(self, move: Move) -> Bool {
  (dx, dy) = (move.to.x - move.from.x, move.to.y - move.from.y)
  4 * @drag(move) * @drag(move) > (@across * @across + @up * @up) * (dx * dx + dy * dy)
}

// Any move goes some way `along` the nib's edge and some way `square` to it, counted in `parts` of
// the nib's reach. The tangent of its angle to the edge is square / along, and that of 30° is
// 1 / √3. So whatever the nib, a line is thick exactly when it's more than 30° from the edge.
pub proof fn thick_begins_at_30_degrees(nib: Nib, move: Move, along: Int, square: Int, parts: Int) {
  require nib.across > 0 or nib.up > 0, parts > 0
  require parts * (move.to.x - move.from.x) == along * nib.across + square * nib.up
  require parts * (move.to.y - move.from.y) == square * nib.across - along * nib.up
  claim nib.is_thick(move) == (3 * square * square > along * along)

  spec dx = move.to.x - move.from.x
  spec dy = move.to.y - move.from.y
  spec reach = nib.across * nib.across + nib.up * nib.up

  // The drag comes from the square part alone, and the move's length from both.
  prove parts * nib.drag(move) == square * reach
  prove parts * parts * (dx * dx + dy * dy) == (along * along + square * square) * reach
  spec excess = 4 * nib.drag(move) * nib.drag(move) - reach * (dx * dx + dy * dy)
  have_one_sign(excess, 3 * square * square - along * along, parts, reach)
}

proof fn have_one_sign(a: Int, b: Int, m: Int, n: Int) {
  require m > 0, n > 0, m * m * a == n * n * b
  claim (a > 0) == (b > 0)
}

// Whatever the nib, a line that's square to its edge is thick, and one along its edge is thin.
pub proof fn thick_is_across_the_edge(nib: Nib, square: Move, along: Move) {
  require nib.across > 0 or nib.up > 0
  require square.to.x - square.from.x == nib.up, square.to.y - square.from.y == nib.across
  require along.to.x - along.from.x == nib.across, along.to.y - along.from.y == -nib.up
  claim nib.is_thick(square) and not nib.is_thick(along)

  thick_begins_at_30_degrees(nib, square, 0, 1, 1)
  thick_begins_at_30_degrees(nib, along, 1, 0, 1)
}
