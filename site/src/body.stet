import ./dots { Coordinate, Dot, Move }
import ./nib { Nib, outline_width }

// How far a line of writing drops for each thousand that it goes to the right.
pub type Slope = Int where -1000 <= it <= 1000

// The main body of one line of writing: the band between its baseline and the tops of its small
// letters. `top` and `baseline` are where those two lines would pass x = 0.
pub data Body {
  left: Coordinate,
  right: Coordinate,
  top: Coordinate,
  baseline: Coordinate,
  slope: Slope,
}

// How far down a dot is once the slope has been taken out, in thousandths.
fn Body.depth(self, dot: Dot) -> Int { 1000 * dot.y - @slope * dot.x }

// Ink spreads beyond the nib by half of its outline, and by a rounding.
const spread = outline_width / 2 + 2

// Whether all the ink of a move stays to one side of the body, out to the nib's two corners.
pub fn Body.is_clear_of(self, move: Move, nib: Nib) -> Bool {
  corner = (1000 * nib.up + @slope * nib.across).abs() + (1000 + @slope.abs()) * spread

  max(move.from.x, move.to.x) + nib.across + spread < @left
    or min(move.from.x, move.to.x) - nib.across - spread > @right
    or max(@depth(move.from), @depth(move.to)) + corner < 1000 * @top
    or min(@depth(move.from), @depth(move.to)) - corner > 1000 * @baseline
}

// Whether the body holds the point (x / parts, y / parts), which needn't be a dot.
pub spec fn holds(body: Body, x: Int, y: Int, parts: Int) -> Bool {
  parts * body.left <= x <= parts * body.right
    and parts * 1000 * body.top <= 1000 * y - body.slope * x <= parts * 1000 * body.baseline
}

// A clear move leaves no ink in the body. This takes any point of that ink: the pen has gone
// `along / parts` of the way, and the point is `out / parts` of the way to a corner of the nib.
pub proof fn no_ink_gets_in(body: Body, move: Move, nib: Nib, along: Int, out: Int, parts: Int) {
  require body.is_clear_of(move, nib)
  require parts > 0, 0 <= along <= parts, -parts <= out <= parts

  spec x = (parts - along) * move.from.x + along * move.to.x + out * nib.across
  spec y = (parts - along) * move.from.y + along * move.to.y - out * nib.up
  claim not holds(body, x, y, parts)

  // From side to side, the point is within the nib's reach of the move.
  stays_within(move.from.x, move.to.x, nib.across, along, out, parts)

  // So it is in depth, once the slope has been taken out.
  spec corner = -(1000 * nib.up + body.slope * nib.across)
  stays_within(body.depth(move.from), body.depth(move.to), corner, along, out, parts)
}

proof fn stays_within(from: Int, to: Int, reach: Int, along: Int, out: Int, parts: Int) {
  require parts > 0, 0 <= along <= parts, -parts <= out <= parts

  spec point = (parts - along) * from + along * to + out * reach
  claim parts * (min(from, to) - reach.abs()) <= point <= parts * (max(from, to) + reach.abs())
}
