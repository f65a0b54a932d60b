import ./dots { Move }

pub type Reach = Int where 0 <= it <= 200

// A flat nib, held at a steady slant. Its right corner is `across` to the right of its middle and
// `up` above it, in the units of a Dot, and its left corner is opposite.
pub data Nib { across: Reach, up: Reach }

// Says how much of the nib's edge a move drags across the paper, and which face of it leads. The
// line's breadth is twice this, over the move's length.
pub fn Nib.drag(self, move: Move) -> Int {
  @across * (move.to.y - move.from.y) + @up * (move.to.x - move.from.x)
}

// A line is thick if it's more than half as broad as the nib. That's any line that runs more than
// 30° away from the nib's own slant.
pub fn Nib.is_thick(self, move: Move) -> Bool {
  (dx, dy) = (move.to.x - move.from.x, move.to.y - move.from.y)
  4 * @drag(move) * @drag(move) > (@across * @across + @up * @up) * (dx * dx + dy * dy)
}

// Whatever the nib, a line that's square to its edge is thick, and one along its edge is thin.
pub proof fn thick_is_across_the_edge(nib: Nib, square: Move, along: Move) {
  require nib.across > 0 or nib.up > 0
  require square.to.x - square.from.x == nib.up, square.to.y - square.from.y == nib.across
  require along.to.x - along.from.x == nib.across, along.to.y - along.from.y == -nib.up
  claim nib.is_thick(square) and not nib.is_thick(along)
}
