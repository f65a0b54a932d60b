// The rules are judged on whole numbers, so that no rounding can let a crossing through.

// Lengths on the paper are in points. A dot's position is kept to a tenth of a point.
pub const steps_per_point = 10
pub const paper_limit = 100_000

pub type Coordinate = Int where -paper_limit <= it <= paper_limit

// A place that the middle of the nib passes through. As on a screen, y points down.
pub data Dot { x: Coordinate, y: Coordinate }

// One straight move of the pen. A curve is a list of dots with a short move between each two.
pub data Move { from: Dot, to: Dot }

// The move that arrives at `dots[at]`.
pub fn move_to(dots: [Dot], at: Int) -> Move {
  require 1 <= at < dots.size

  Move { from: dots[at - 1], to: dots[at] }
}

// Positive on one side of the move's line, negative on the other, and zero on it.
fn Move.side_of(self, dot: Dot) -> Int {
  (@to.x - @from.x) * (dot.y - @from.y) - (@to.y - @from.y) * (dot.x - @from.x)
}

fn Move.straddles(self, other: Move) -> Bool {
  (first, second) = (other.side_of(@from), other.side_of(@to))
  min(first, second) <= 0 <= max(first, second)
}

fn Move.shares_a_box_with(self, other: Move) -> Bool {
  max(@from.x, @to.x) >= min(other.from.x, other.to.x)
    and min(@from.x, @to.x) <= max(other.from.x, other.to.x)
    and max(@from.y, @to.y) >= min(other.from.y, other.to.y)
    and min(@from.y, @to.y) <= max(other.from.y, other.to.y)
}

// Whether two moves have any point in common, even if they only touch.
pub fn Move.meets(self, other: Move) -> Bool {
  @shares_a_box_with(other) and @straddles(other) and other.straddles(self)
}

pub fn Move.reversed(self) -> Move { Move { from: @to, to: @from } }

// Whether this move begins where the other stops, and doesn't go straight back over it.
pub fn Move.carries_on(self, before: Move) -> Bool {
  @from == before.to and (before.side_of(@to) != 0 or @headway_along(before) > 0)
}

// Positive if two moves go more the same way than opposite ways.
fn Move.headway_along(self, other: Move) -> Int {
  (@to.x - @from.x) * (other.to.x - other.from.x) + (@to.y - @from.y) * (other.to.y - other.from.y)
}

// Whether the point `along / parts` of the way along one move is also the point `across / parts` of
// the way along another.
pub spec fn coincide(a: Move, b: Move, along: Int, across: Int, parts: Int) -> Bool {
  parts > 0
    and 0 <= along <= parts
    and 0 <= across <= parts
    and (parts - along) * a.from.x + along * a.to.x == (parts - across) * b.from.x + across * b.to.x
    and (parts - along) * a.from.y + along * a.to.y == (parts - across) * b.from.y + across * b.to.y
}

// `meets` misses no point that two moves share.
pub proof fn no_meeting_is_missed(a: Move, b: Move, along: Int, across: Int, parts: Int) {
  require coincide(a, b, along, across, parts)
  claim a.meets(b)

  // Each move straddles the other's line.
  sharing_a_point_straddles(a, b, along, across, parts)
  sharing_a_point_straddles(b, a, across, along, parts)

  // Their boxes overlap from side to side.
  ranges_overlap(a.from.x, a.to.x, b.from.x, b.to.x, along, across, parts)

  // They overlap from top to bottom too.
  ranges_overlap(a.from.y, a.to.y, b.from.y, b.to.y, along, across, parts)
}

// A move that carries on from another shares no point with it but the joint.
pub proof fn only_the_joint_is_shared(a: Move, before: Move, along: Int, across: Int, parts: Int) {
  require a.carries_on(before), coincide(a, before, along, across, parts)
  claim along == 0 and across == parts

  // The way on from the joint to the shared point is also the way back along the move before.
  spec back = parts - across
  spec x = a.to.x - a.from.x
  spec y = a.to.y - a.from.y
  spec last_x = before.to.x - before.from.x
  spec last_y = before.to.y - before.from.y
  goes_nowhere(x, y, last_x, last_y, along, back)
}

proof fn goes_nowhere(x: Int, y: Int, last_x: Int, last_y: Int, on: Int, back: Int) {
  require on >= 0, back >= 0, on * x == -back * last_x, on * y == -back * last_y
  require last_x * y - last_y * x != 0 or x * last_x + y * last_y > 0
  claim on == 0 and back == 0

  // To get there the move would have to lie along the last one, and to point back the way it came.
  prove on * (last_x * y - last_y * x) == 0
  prove on * (x * last_x + y * last_y) == -back * (last_x * last_x + last_y * last_y)
}

proof fn ranges_overlap(a: Int, b: Int, c: Int, d: Int, along: Int, across: Int, parts: Int) {
  require parts > 0, 0 <= along <= parts, 0 <= across <= parts
  require (parts - along) * a + along * b == (parts - across) * c + across * d
  claim max(a, b) >= min(c, d) and min(a, b) <= max(c, d)
}

proof fn sharing_a_point_straddles(a: Move, b: Move, along: Int, across: Int, parts: Int) {
  require coincide(a, b, along, across, parts)
  claim a.straddles(b)

  // The shared point is on b's line, so the sides of a's two ends average out to nothing.
  prove (parts - along) * b.side_of(a.from) + along * b.side_of(a.to) == 0

  average_is_between(b.side_of(a.from), b.side_of(a.to), along, parts)
}

proof fn average_is_between(first: Int, second: Int, along: Int, parts: Int) {
  require parts > 0, 0 <= along <= parts, (parts - along) * first + along * second == 0
  claim min(first, second) <= 0 <= max(first, second)
}
