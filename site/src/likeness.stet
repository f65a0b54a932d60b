// All that it takes to show a guest on any stationery. Checking a signature and outlining it is
// slow, so that's done once, and only this is kept.
import ./baseline
import ./body { Body }
import ./dots
import ./layout { Layout, Letters, Stage }
import ./outline
import ./ranks { Rank }
import ./signature { Signature }
import ./stationery { Stock }

// `strokes` and `flourishes` are the data of SVG paths. There's a stage for each rank that was
// signed.
pub type Likeness {
  strokes: List<Text>,
  flourishes: List<Text>,
  letters: Letters,
  stages: List<Stage>,
  pub readonly rank: Rank,
}
  claim not @stages.is_empty()
  claim every stage in @stages { stage.flourishes <= @flourishes.size }

spec fn Likeness.is_of(self, signature: Signature) -> Bool {
  nib = signature.nib
  @rank == signature.rank()
    and @strokes == signature.strokes.map(it => outline.of_stroke(it.dots, nib))
    and @flourishes == signature.flourishes.map(it => outline.of_flourish(it, nib, it.dots.size))
    and @stages.map(stage => stage.rank) == ranks_of(signature)
    and (every stage in @stages { is_stage_of(stage, signature) })
}

spec fn is_stage_of(stage: Stage, signature: Signature) -> Bool {
  (stage.rank == :plain or signature.flourishes.any(it => it.rank == stage.rank))
    and stage.flourishes == signature.flourishes_at(stage.rank).size
    and layout.is_tight_round(stage.ink, outline.corners_at(signature, stage.rank))
}

// Blank paper has none.
pub fn of(signature: Signature) -> Likeness? {
  claim if result is some(made) { made.is_of(signature) }

  var stages = List<Stage>()
  for rank in ranks_of(signature) {
    ink = try layout.extent_of(outline.corners_at(signature, rank))
    stages.push(Stage { rank, flourishes: signature.flourishes_at(rank).size, ink })
  }

  longest = try baseline.bodies_of(signature.strokes).max_by(length_of)
  nib = signature.nib
  Likeness {
    strokes: signature.strokes.map(it => outline.of_stroke(it.dots, nib)),
    flourishes: signature.flourishes.map(it => outline.of_flourish(it, nib, it.dots.size)),
    letters: try Letters.of(longest.baseline - longest.top),
    stages,
    rank: signature.rank(),
  }
}

// A rank is missing if all its saved flourishes were refused.
fn ranks_of(signature: Signature) -> List<Rank> {
  claim every rank: Rank {
    result.has(rank) == (rank == :plain or signature.flourishes.any(it => it.rank == rank))
  }

  claim every i in 1..result.size { Int(result[i - 1]) < Int(result[i]) }

  Rank.all.filter(rank => rank == :plain or signature.flourishes.any(it => it.rank == rank))
}

fn length_of(line: Body) -> F64 {
  corners = baseline.corners(line)
  corners[0].distance_to(corners[1])
}

// A guest's card or envelope.
pub data Piece { stock: Stock, layout: Layout, strokes: List<Text>, flourishes: List<Text> }

pub fn Likeness.layout_on(self, stock: Stock) -> Layout { layout.lay_out(@stages, @letters, stock) }

pub fn Likeness.piece(self, stock: Stock) -> Piece {
  claim result.layout == layout.lay_out(@stages, @letters, stock)
  claim @stages.has(result.layout.stage) and result.stock == stock
  claim result.layout.placement == layout.place(result.layout.stage.ink, @letters, stock)

  // However wrongly its small letters were measured, only the margins can make a piece tiny.
  claim layout.is_large_enough(result.layout.stage.ink, result.layout.placement, stock)
  claim result.strokes == @strokes
    and result.flourishes == @flourishes[..result.layout.stage.flourishes]

  chosen = @layout_on(stock)
  flourishes = @flourishes[..chosen.stage.flourishes]
  Piece { stock, layout: chosen, strokes: @strokes, flourishes }
}

// A piece has the whole of one of its guest's ranks and nothing else, with no ink in the margins.
pub proof fn shows_one_rank_whole(signature: Signature, made: Likeness, stock: Stock) {
  require made.is_of(signature)

  spec piece = made.piece(stock)
  spec rank = piece.layout.stage.rank
  spec nib = signature.nib
  claim Int(rank) <= Int(signature.rank())
  claim piece.strokes == signature.strokes.map(it => outline.of_stroke(it.dots, nib))
  claim piece.flourishes
    == signature.flourishes_at(rank).map(it => outline.of_flourish(it, nib, it.dots.size))
  claim every corner in outline.corners_at(signature, rank) {
    layout.is_within_margins(corner, piece.layout.placement, stock)
  }

  prove is_stage_of(piece.layout.stage, signature)
  layout.no_ink_in_the_margins(
    outline.corners_at(signature, rank),
    piece.layout.stage.ink,
    made.letters,
    stock,
  )
}

// Takes the paths, which are in points, to millimeters on the stationery.
pub fn Piece.transform(self) -> Text {
  placement = @layout.placement
  scale = placement.scale * dots.steps_per_point
  "translate({in_mm(placement.x)} {in_mm(placement.y)}) scale({in_mm(scale)})"
}

fn in_mm(length: Int) -> Text { (F64(length) / F64(layout.mm)).to_fixed(6) }
