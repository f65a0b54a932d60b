// All that it takes to show a guest on any stationery. Checking a signature and outlining it is
// slow, so that's done once, and only this is kept.
import ./baseline
import ./body { Body }
import ./dots
import ./layout { Layout, Letters, Stage }
import ./outline
import ./ranks { Rank }
import ./signature { Signature }
import ./stationery { Stock }

// `strokes` and `flourishes` are the data of SVG paths. There's a stage for each rank that was
// signed.
pub type Likeness {
  strokes: List<Text>,
  flourishes: List<Text>,
  letters: Letters,
  stages: List<Stage>,
  pub readonly rank: Rank,
}
  claim not @stages.is_empty()

// Blank paper has none.
pub fn of(signature: Signature) -> Likeness? {
  var stages = List<Stage>()
  for rank in Rank.all {
    if rank != :plain and not signature.flourishes.any(it => it.rank == rank) { continue }
    ink = try layout.extent_of(outline.corners_at(signature, rank))
    stages.push(Stage { rank, flourishes: signature.flourishes_at(rank).size, ink })
  }

  longest = try baseline.bodies_of(signature.strokes).max_by(length_of)
  nib = signature.nib
  Likeness {
    strokes: signature.strokes.map(it => outline.of_stroke(it.dots, nib)),
    flourishes: signature.flourishes.map(it => outline.of_flourish(it, nib, it.dots.size)),
    letters: try Letters.of(longest.baseline - longest.top),
    stages,
    rank: signature.rank(),
  }
}

fn length_of(line: Body) -> F64 {
  corners = baseline.corners(line)
  corners[0].distance_to(corners[1])
}

// A guest's card or envelope.
pub data Piece { stock: Stock, layout: Layout, strokes: List<Text>, flourishes: List<Text> }

pub fn Likeness.layout_on(self, stock: Stock) -> Layout { layout.lay_out(@stages, @letters, stock) }

pub fn Likeness.piece(self, stock: Stock) -> Piece {
  chosen = @layout_on(stock)
  flourishes = @flourishes[..chosen.stage.flourishes]
  Piece { stock, layout: chosen, strokes: @strokes, flourishes }
}

// Takes the paths, which are in points, to millimeters on the stationery.
pub fn Piece.transform(self) -> Text {
  placement = @layout.placement
  scale = placement.scale * dots.steps_per_point
  "translate({in_mm(placement.x)} {in_mm(placement.y)}) scale({in_mm(scale)})"
}

fn in_mm(length: Int) -> Text { (F64(length) / F64(layout.mm)).to_fixed(6) }
