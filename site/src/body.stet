import ./dots { Coordinate, Dot, Move }
import ./nib { Nib, outline_width }

// How far a line of writing drops for each thousand that it goes to the right.
pub type Slope = Int where -1000 <= it <= 1000

// The main body of one line of writing: the band between its baseline and the tops of its small
// letters. `top` and `baseline` are where those two lines would pass x = 0.
pub data Body {
  left: Coordinate,
  right: Coordinate,
  top: Coordinate,
  baseline: Coordinate,
  slope: Slope,
}

// How far down a dot is once the slope has been taken out, in thousandths.
fn Body.depth(self, dot: Dot) -> Int { 1000 * dot.y - @slope * dot.x }

// Ink spreads beyond the nib by half of its outline, and by a rounding.
const spread = outline_width / 2 + 2

// How much deeper or shallower than the nib's middle its ink can be.
fn Body.depth_of_ink(self, nib: Nib) -> Int {
  (1000 * nib.up + @slope * nib.across).abs() + (1000 + @slope.abs()) * spread
}

// Whether all the ink of a move stays to one side of the body, out to the nib's two corners.
pub fn Body.is_clear_of(self, move: Move, nib: Nib) -> Bool {
  corner = @depth_of_ink(nib)

  max(move.from.x, move.to.x) + nib.across + spread < @left
    or min(move.from.x, move.to.x) - nib.across - spread > @right
    or max(@depth(move.from), @depth(move.to)) + corner < 1000 * @top
    or min(@depth(move.from), @depth(move.to)) - corner > 1000 * @baseline
}

// A corner of the paper: all that's to one side of `x`, and also above or below a sloping line,
// which would pass x = 0 at `level`.
pub data Notch { x: Int, is_right: Bool, level: Int, slope: Slope, is_below: Bool }

pub fn Notch.has(self, dot: Dot) -> Bool {
  depth = 1000 * dot.y - @slope * dot.x
  (if @is_right { dot.x >= @x } else { dot.x <= @x })
    and (if @is_below { depth.floor_div(1000) >= @level } else { depth.ceil_div(1000) <= @level })
}

// The least that has to be cut from the body's nearest corner, for it to be clear of a move.
pub fn Body.notch_for(self, move: Move, nib: Nib) -> Notch {
  is_right = 2 * move.from.x > @left + @right
  is_below = 2 * @depth(move.from) > 1000 * (@top + @baseline)
  x = if is_right {
    min(move.from.x, move.to.x) - nib.across - spread - 1
  } else {
    max(move.from.x, move.to.x) + nib.across + spread + 1
  }

  level = if is_below {
    (min(@depth(move.from), @depth(move.to)) - @depth_of_ink(nib) - 1).floor_div(1000)
  } else {
    (max(@depth(move.from), @depth(move.to)) + @depth_of_ink(nib) + 1).ceil_div(1000)
  }

  Notch { x, is_right, level, slope: @slope, is_below }
}

// What's left is a part of full height, and a shorter one beside it. Either may come to nothing.
pub fn Body.without(self, notch: Notch) -> List<Body> {
  claim every part in result { part.lies_in(self) }
  claim every dot: Dot {
    if notch.slope == @slope and holds(self, dot.x, dot.y, 1) and not notch.has(dot) {
      any part in result { holds(part, dot.x, dot.y, 1) }
    }
  }

  is_beside = if notch.is_right { notch.x >= @right } else { notch.x <= @left }
  is_beyond = if notch.is_below { notch.level >= @baseline } else { notch.level <= @top }
  if is_beside or is_beyond { return [self] }

  var parts = List<Body>(), short = copy self
  if @left < notch.x < @right {
    (left, right) = (Body { ..self, right: notch.x }, Body { ..self, left: notch.x })
    parts.push(if notch.is_right { left } else { right })
    short = if notch.is_right { right } else { left }
  }

  if @top < notch.level < @baseline {
    if notch.is_below { short.baseline = notch.level } else { short.top = notch.level }
    parts.push(short)
  }

  parts
}

pub spec fn Body.lies_in(self, whole: Body) -> Bool {
  @slope == whole.slope
    and whole.left <= @left
    and @right <= whole.right
    and whole.top <= @top
    and @baseline <= whole.baseline
}

// Whether the body holds the point (x / parts, y / parts), which needn't be a dot.
pub spec fn holds(body: Body, x: Int, y: Int, parts: Int) -> Bool {
  parts * body.left <= x <= parts * body.right
    and parts * 1000 * body.top <= 1000 * y - body.slope * x <= parts * 1000 * body.baseline
}

// A clear move leaves no ink in the body. This takes any point of that ink: the pen has gone
// `along / parts` of the way, and the point is `out / parts` of the way to a corner of the nib.
pub proof fn no_ink_gets_in(body: Body, move: Move, nib: Nib, along: Int, out: Int, parts: Int) {
  require body.is_clear_of(move, nib)
  require parts > 0, 0 <= along <= parts, -parts <= out <= parts

  spec x = (parts - along) * move.from.x + along * move.to.x + out * nib.across
  spec y = (parts - along) * move.from.y + along * move.to.y - out * nib.up
  claim not holds(body, x, y, parts)

  // From side to side, the point is within the nib's reach of the move.
  stays_within(move.from.x, move.to.x, nib.across, along, out, parts)

  // So it is in depth, once the slope has been taken out.
  spec corner = -(1000 * nib.up + body.slope * nib.across)
  stays_within(body.depth(move.from), body.depth(move.to), corner, along, out, parts)
}

proof fn stays_within(from: Int, to: Int, reach: Int, along: Int, out: Int, parts: Int) {
  require parts > 0, 0 <= along <= parts, -parts <= out <= parts

  spec point = (parts - along) * from + along * to + out * reach
  claim parts * (min(from, to) - reach.abs()) <= point <= parts * (max(from, to) + reach.abs())
}
