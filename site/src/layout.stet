// Where a name goes on a card or an envelope. Lengths on the stationery are in whole nanometers, so
// that no rounding can put ink in a margin.
import ./dots { steps_per_point }
import ./nib { Spot, outline_width }
import ./ranks { Rank }
import ./stationery { Stock }

pub const mm = 1_000_000
const tallest_letters = 10 * mm
const shortest_letters = 2 * mm

// The small letters' height can be far overestimated, so their limit stops at 0.15 mm to the point.
const least_scale = 15 * mm / 100 / steps_per_point

// A box round some ink, in the units of a Dot.
pub data Extent { left: Int, top: Int, right: Int, bottom: Int } where left < right and top < bottom

// How far a shape's outline reaches beyond its corners.
const rim = (outline_width + 1) / 2

// The smallest box round the shapes that have these corners.
pub fn extent_of(corners: [Spot]) -> Extent? {
  claim (result is none) == corners.is_empty()
  claim if result is some(ink) { is_tight_round(ink, corners) }

  (xs, ys) = (corners.map(corner => corner.x), corners.map(corner => corner.y))
  Extent {
    left: (try xs.min()) - rim,
    top: (try ys.min()) - rim,
    right: (try xs.max()) + rim,
    bottom: (try ys.max()) + rim,
  }
}

pub spec fn is_tight_round(ink: Extent, corners: [Spot]) -> Bool {
  (every it in corners {
    ink.left + rim <= it.x <= ink.right - rim and ink.top + rim <= it.y <= ink.bottom - rim
  })
    and (any it in corners { it.x == ink.left + rim })
    and (any it in corners { it.x == ink.right - rim })
    and (any it in corners { it.y == ink.top + rim })
    and (any it in corners { it.y == ink.bottom - rim })
}

// The height of the small letters, in the units of a Dot.
pub type Letters = Int where it > 0

// A spot of the ink goes to `spot * scale + (x, y)`, from the stationery's top left corner.
pub data Placement { scale: Int, x: Int, y: Int }

// Whether a shape's corner, with its outline, is within the stationery's margins.
pub spec fn is_within_margins(corner: Spot, placement: Placement, stock: Stock) -> Bool {
  (x, y) = (placement.x + placement.scale * corner.x, placement.y + placement.scale * corner.y)
  spread = placement.scale * outline_width
  2 * stock.margin * mm <= 2 * x - spread
    and 2 * x + spread <= 2 * (stock.width - stock.margin) * mm
    and 2 * stock.top_margin * mm <= 2 * y - spread
    and 2 * y + spread <= 2 * (stock.height - stock.margin) * mm
}

pub proof fn no_ink_in_the_margins(corners: [Spot], ink: Extent, letters: Letters, stock: Stock) {
  require is_tight_round(ink, corners)
  claim every corner in corners { is_within_margins(corner, place(ink, letters, stock), stock) }
}

pub fn place(ink: Extent, letters: Letters, stock: Stock) -> Placement {
  // It's as large as fits, and it's centered within the margins.
  claim fits(ink, letters, stock, result.scale) and not fits(ink, letters, stock, result.scale + 1)
  spec left = result.x + result.scale * ink.left - stock.margin * mm
  spec right = (stock.width - stock.margin) * mm - (result.x + result.scale * ink.right)
  spec above = result.y + result.scale * ink.top - stock.top_margin * mm
  spec below = (stock.height - stock.margin) * mm - (result.y + result.scale * ink.bottom)
  claim 0 <= left <= right <= left + 1 and 0 <= above <= below <= above + 1

  (width, height) = (ink.right - ink.left, ink.bottom - ink.top)
  across = (stock.width - 2 * stock.margin) * mm
  down = (stock.height - stock.top_margin - stock.margin) * mm
  scale = min(max(tallest_letters / letters, least_scale), min(across / width, down / height))
  Placement {
    scale,
    x: stock.margin * mm + (across - scale * width) / 2 - scale * ink.left,
    y: stock.top_margin * mm + (down - scale * height) / 2 - scale * ink.top,
  }
}

spec fn fits(ink: Extent, letters: Letters, stock: Stock, scale: Int) -> Bool {
  scale >= 0
    and (scale * letters <= 10 * mm or 100 * scale * steps_per_point <= 15 * mm)
    and has_room(ink, stock, scale)
}

spec fn has_room(ink: Extent, stock: Stock, scale: Int) -> Bool {
  scale * (ink.right - ink.left) <= (stock.width - 2 * stock.margin) * mm
    and scale * (ink.bottom - ink.top) <= (stock.height - stock.top_margin - stock.margin) * mm
}

// Whether the ink has 0.15 mm for each point of the pad, or else all the room that there is.
pub spec fn is_large_enough(ink: Extent, placement: Placement, stock: Stock) -> Bool {
  100 * placement.scale * steps_per_point >= 15 * mm
    or not has_room(ink, stock, placement.scale + 1)
}

// A name as it stood at one of its ranks, when it had this many flourishes.
pub data Stage { rank: Rank, flourishes: Size, ink: Extent }

pub data Layout { stage: Stage, placement: Placement, is_legible: Bool }

// Chooses the last of a name's stages that can be read, or else the first.
pub fn lay_out(stages: [Stage], letters: Letters, stock: Stock) -> Layout {
  require not stages.is_empty()
  claim result.placement == place(result.stage.ink, letters, stock)
  claim result.is_legible == (result.placement.scale * letters >= 2 * mm)
  claim any chosen, stage in stages {
    result.stage == stage
      and (result.is_legible or chosen == 0)
      and (every later in chosen + 1..stages.size {
        place(stages[later].ink, letters, stock).scale * letters < 2 * mm
      })
  }

  layouts = stages.map(stage => {
    placement = place(stage.ink, letters, stock)
    Layout { stage, placement, is_legible: placement.scale * letters >= shortest_letters }
  })

  layouts[layouts.find_last_where(layout => layout.is_legible) else 0]
}
