// Proves that a Body leaves room for the ink as it's really drawn: rounded, at any weight, and with
// its outline. None of this file ever runs.
import ./body { Body, holds }
import ./dots { Dot, Move }
import ./nib { Nib, Share, Spot, outline_width }

// Whether a spot is on the nib's edge, at the start or the end of a move.
pub spec fn is_drawn_for(spot: Spot, move: Move, nib: Nib) -> Bool {
  any share: Share {
    spot == nib.spot_at(move.from, share) or spot == nib.spot_at(move.to, share)
  }
}

// The point (x / parts, y / parts) of a move as it's drawn. The shape is filled between its
// corners, so the point is a mix of three of them, and then its outline may take it a little
// further.
pub spec data Speck {
  a: Spot,
  b: Spot,
  c: Spot,
  of_a: Int,
  of_b: Int,
  of_c: Int,
  out_x: Int,
  out_y: Int,
}

pub spec fn Speck.parts(self) -> Int { @of_a + @of_b + @of_c }
pub spec fn Speck.x(self) -> Int { @of_a * @a.x + @of_b * @b.x + @of_c * @c.x + @out_x }
pub spec fn Speck.y(self) -> Int { @of_a * @a.y + @of_b * @b.y + @of_c * @c.y + @out_y }

pub spec fn Speck.is_ink_of(self, move: Move, nib: Nib) -> Bool {
  is_drawn_for(@a, move, nib)
    and is_drawn_for(@b, move, nib)
    and is_drawn_for(@c, move, nib)
    and @is_mixed()
}

spec fn Speck.is_mixed(self) -> Bool {
  @of_a >= 0
    and @of_b >= 0
    and @of_c >= 0
    and @parts() > 0
    and 2 * @out_x.abs() <= @parts() * outline_width
    and 2 * @out_y.abs() <= @parts() * outline_width
}

// No part of the shape that's drawn for a clear move is in the body.
pub proof fn no_drawn_ink_gets_in(body: Body, move: Move, nib: Nib, speck: Speck) {
  require body.is_clear_of(move, nib), speck.is_ink_of(move, nib)
  claim not holds(body, speck.x(), speck.y(), speck.parts())

  // The move is beyond one of the body's four edges, and all its ink is beyond that same edge.
  keeps_behind(Edge { x: 1, y: 0, limit: body.left }, move, nib, speck)
  keeps_behind(Edge { x: -1, y: 0, limit: -body.right }, move, nib, speck)
  keeps_behind(Edge { x: -body.slope, y: 1000, limit: 1000 * body.top }, move, nib, speck)
  keeps_behind(Edge { x: body.slope, y: -1000, limit: -1000 * body.baseline }, move, nib, speck)
}

// A point is behind this line if its x and y, weighted by these, add up to less than the limit.
spec data Edge { x: Int, y: Int, limit: Int }

// Whether a dot is far enough behind for the nib's corners, their rounding and the outline.
spec fn Edge.has_room(self, dot: Dot, nib: Nib) -> Bool {
  corner = (@x * nib.across - @y * nib.up).abs()
  2 * (@x * dot.x + @y * dot.y + corner) + (@x.abs() + @y.abs()) * (1 + outline_width) < 2 * @limit
}

spec fn Edge.has_room_to_outline(self, spot: Spot) -> Bool {
  2 * (@x * spot.x + @y * spot.y) + (@x.abs() + @y.abs()) * outline_width < 2 * @limit
}

proof fn keeps_behind(edge: Edge, move: Move, nib: Nib, speck: Speck) {
  require speck.is_ink_of(move, nib)

  spec has_room = edge.has_room(move.from, nib) and edge.has_room(move.to, nib)
  claim if has_room {
    edge.x * speck.x() + edge.y * speck.y() < speck.parts() * edge.limit
  }

  // Each of the three corners is behind, and so any mix of them is.
  if has_room {
    corner_keeps_behind(edge, move, nib, speck.a)
    corner_keeps_behind(edge, move, nib, speck.b)
    corner_keeps_behind(edge, move, nib, speck.c)
    mix_keeps_behind(edge, speck)
  }
}

proof fn corner_keeps_behind(edge: Edge, move: Move, nib: Nib, spot: Spot) {
  require edge.has_room(move.from, nib), edge.has_room(move.to, nib), is_drawn_for(spot, move, nib)
  claim edge.has_room_to_outline(spot)

  // The corner may belong to either end of the move.
  prove every share: Share {
    edge.has_room_to_outline(nib.spot_at(move.from, share))
      and edge.has_room_to_outline(nib.spot_at(move.to, share))
  } by {
    spot_keeps_behind(edge, move.from, nib, share)
    spot_keeps_behind(edge, move.to, nib, share)
  }
}

proof fn spot_keeps_behind(edge: Edge, dot: Dot, nib: Nib, share: Share) {
  require edge.has_room(dot, nib)
  claim edge.has_room_to_outline(nib.spot_at(dot, share))

  spec spot = nib.spot_at(dot, share)
  scales(edge.x * nib.across - edge.y * nib.up, share, 1000)
  scales(edge.x, 1000 * (spot.x - dot.x) - share * nib.across, 500)
  scales(edge.y, 1000 * (spot.y - dot.y) + share * nib.up, 500)
}

proof fn mix_keeps_behind(edge: Edge, speck: Speck) {
  require speck.is_mixed()
  require edge.has_room_to_outline(speck.a),
    edge.has_room_to_outline(speck.b),
    edge.has_room_to_outline(speck.c)
  claim edge.x * speck.x() + edge.y * speck.y() < speck.parts() * edge.limit

  spec most = 2 * edge.limit - (edge.x.abs() + edge.y.abs()) * outline_width - 1
  weighs_no_more(speck.of_a, 2 * (edge.x * speck.a.x + edge.y * speck.a.y), most)
  weighs_no_more(speck.of_b, 2 * (edge.x * speck.b.x + edge.y * speck.b.y), most)
  weighs_no_more(speck.of_c, 2 * (edge.x * speck.c.x + edge.y * speck.c.y), most)
  scales(edge.x, 2 * speck.out_x, speck.parts() * outline_width)
  scales(edge.y, 2 * speck.out_y, speck.parts() * outline_width)
}

proof fn weighs_no_more(weight: Int, amount: Int, most: Int) {
  require weight >= 0, amount <= most
  claim weight * amount <= weight * most
}

proof fn scales(factor: Int, amount: Int, most: Int) {
  require amount.abs() <= most
  claim factor * amount <= factor.abs() * most
}
