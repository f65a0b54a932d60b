// Finds the baseline of some handwriting, and the main body of the letters that stand on it.
//
// A ruled line through the small letters crosses the ink many times, and one above or below them
// meets only the odd tall letter or tail. So this counts the crossings of a stack of ruled lines.
import ./body { Body }
import ./dots
import ./signature { Stroke }
import ./vector { Vector, at }
import ./words { Word, words_in }

const row_height = 2.0
const least_rows = 8
const least_height = F64(least_rows) * row_height
const least_travel = 100.0

// A pen that turns back by no more points than this is only trembling.
const tremor = 4.0

// Strokes whose middles come within this many points of each other run into one.
const touching = 8.0

// A stretch that goes up or down this many times is writing, and not just a tall letter or a tail.
const least_swings = 6

// A row is in the body if it has this share of the busiest rows' crossings.
const busy_share = 0.42

// The last few dots of a stroke are its tail, which may stick out beyond the body.
const tail_dots = 7

// There's one body for each line of writing, with the busiest first.
pub fn bodies_of(strokes: [Stroke]) -> List<Body> {
  var curves = strokes.map(stroke => stroke.dots.map(vector.of_dot)).filter(it => it.size > 1)
  var bodies = List<Body>(), placed = List<Vector>()
  while not curves.is_empty() {
    band = busiest_line(curves)

    // Once the lines are gone, what's left is dots, bars and parts of capitals.
    is_line = band.travel >= least_travel or curves.any(curve => is_lone_letter(curve, placed))
    if not bodies.is_empty() and not is_line { break }
    bodies.push(body_in(band, curves))
    in_line = curves.filter(curve => band.accounts_for(curve))
    if in_line.is_empty() { break }
    for curve in in_line { placed.extend(curve.filter(place => band.is_near(place))) }
    curves.retain(curve => not band.accounts_for(curve))
    for curve in in_line { curves.extend(band.writing_beyond(curve)) }
  }

  bodies
}

// A word may sit a little above or below its neighbors, so the band grows to hold its small
// letters.
fn busiest_line(curves: [List<Vector>]) -> Band {
  words = words_in(curves)
  slope = slope_of(curves, words)
  band = busiest_band(curves, slope).taking_in(curves)
  strays = words.filter_map(word => band.better_span_for(rule(word.curves, slope)))
  band.grown_to(strays.filter(span => band.share_of(span) > 0.0))
}

// Where a band of this height would catch the most of a word's crossings, unless that's about where
// it is. If several places tie, the word is in line when it stands on the band or hangs from it.
fn Band.better_span_for(self, word: Ruling) -> Span? {
  // A full stop or a dash has no small letters.
  if word.height() < (@bottom - @top) / 2.0 { return none }

  spans = List.filled_by(word.counts.size, row => {
    head = word.top + F64(row) * row_height
    Span { head, foot: head + @bottom - @top }
  })

  most = try spans.map(span => word.crossings_in(span)).max()
  best = spans.filter(span => word.crossings_in(span) == most)
  (highest, lowest) = (try best.first(), try best.last())
  if max(@share_of(highest), @share_of(lowest)) >= 0.8 { return none }
  Span { head: lowest.head, foot: min(lowest.foot, word.top + word.height()) }
}

// Even an i stands upright, as a dot or a bar doesn't. But a stroke that touches the ink which has
// been `placed`, in a line's body or near it, is a part of a letter there, such as the arm of a K.
fn is_lone_letter(curve: [Vector], placed: [Vector]) -> Bool {
  bounds = vector.bounds_of(curve)
  bounds.height() > max(least_height, bounds.width() / 2.0)
    and not curve.any(place => placed.any(other => place.distance_to(other) <= touching))
}

// A place's level is how far down it is once the slope has been taken out.
fn level(place: Vector, slope: F64) -> F64 { place.y - slope * place.x }

// `travel` is how far the pen went up and down inside the band.
data Band { slope: F64, top: F64, bottom: F64, travel: F64 }

fn Band.holds(self, place: Vector) -> Bool { @top <= level(place, @slope) <= @bottom }

fn Band.is_near(self, place: Vector) -> Bool {
  (level(place, @slope) - (@top + @bottom) / 2.0).abs() <= @bottom - @top
}

// Whether the curve lies in the band, or runs through its middle. A tail that only dips in from the
// line above doesn't count.
fn Band.accounts_for(self, curve: [Vector]) -> Bool {
  above = curve.count(place => level(place, @slope) < (@top + @bottom) / 2.0)
  min(above, curve.size - above) * 10 >= curve.size or curve.all(place => @holds(place))
}

// The stretches of a curve that are writing outside the band, where the pen ran on to another line.
// They're always shorter than the curve, so that the search for lines comes to an end.
fn Band.writing_beyond(self, curve: [Vector]) -> List<List<Vector>> {
  var stretches = List<List<Vector>>(), first = 0
  for end in 0..=curve.size {
    if end < curve.size and not @holds(curve[end]) { continue }
    stretch = curve[first..end]
    first = end + 1
    if not 0 < stretch.size < curve.size { continue }
    swings = turns_in(stretch.map(place => level(place, @slope))).size - 1
    if swings >= least_swings { stretches.push(stretch) }
  }

  stretches
}

// A few printed letters say little about their slope, and seldom stand quite in line. So the band
// grows to hold each stroke that lies mostly inside it, unless that's a bar or a tall letter.
fn Band.taking_in(self, curves: [List<Vector>]) -> Band {
  height = @bottom - @top
  spans = curves.filter_map(curve => {
    levels = curve.map(place => level(place, @slope))
    Span { head: try levels.min(), foot: try levels.max() }
  })

  letters = spans.filter(span => span.height() > 0.3 * height and @share_of(span) > 0.5)
  var small = letters.filter(span => span.height() < 1.4 * height and @share_of(span) > 0.6)

  // In a very short name the band may be only the top of an e, so the shortest letter counts too.
  is_short = @travel < 6.0 * height
  if is_short and letters.min_by(span => span.height()) is some(shortest) { small.push(shortest) }

  @grown_to(small)
}

fn Band.grown_to(self, spans: [Span]) -> Band {
  var grown = copy self
  for span in spans {
    grown.top = min(grown.top, span.head)
    grown.bottom = max(grown.bottom, span.foot)
  }

  grown
}

// The highest and lowest levels of a stroke, or of some small letters.
data Span { head: F64, foot: F64 }

fn Span.height(self) -> F64 { @foot - @head }

fn Band.share_of(self, span: Span) -> F64 {
  (min(span.foot, @bottom) - max(span.head, @top)) / span.height()
}

// How many times each ruled line crosses the ink, from the one at the level `top` downward.
data Ruling { slope: F64, top: F64, counts: List<Int> }

fn rule(curves: [List<Vector>], slope: F64) -> Ruling {
  levels = curves.map(curve => curve.map(place => level(place, slope)))
  top = levels.filter_map(it => it.min()).min() else 0.0
  var counts = List<Int>()
  for curve in levels {
    rows = turns_in(curve).map(it => ((it - top) / row_height).to_int_clamped(0, 100_000))
    for i in 1..rows.size {
      (upper, lower) = (min(rows[i - 1], rows[i]), max(rows[i - 1], rows[i]))
      while counts.size < lower { counts.push(0) }
      for row in upper..lower { counts[row] += 1 }
    }
  }

  Ruling { slope, top, counts }
}

// The levels at which a curve turns from going down to going up, or back again. A tremor isn't a
// turn, or else a bar that lay along a ruled line would cross it more often than all the letters.
fn turns_in(levels: [F64]) -> List<F64> {
  var turns: List<F64> = [levels[0]], furthest = levels[0]
  for here in levels {
    last_turn = copy turns[turns.size - 1]
    if (here - furthest) * (furthest - last_turn) >= 0.0 {
      furthest = here
    } else if (here - furthest).abs() > tremor {
      turns.push(furthest)
      furthest = here
    }
  }

  turns + [furthest]
}

// The crossings are packed into the fewest rows when the ruling slopes as the writing does. A short
// name says little about its slope, so a level ruling gets the benefit of the doubt.
fn Ruling.fit(self) -> F64 {
  total = F64(@counts.sum() + 1)
  F64(@counts.sum(count => count * count) + 1) / (total * total) * (1.0 - 0.6 * @slope.abs())
}

fn Ruling.height(self) -> F64 { F64(@counts.size) * row_height }

fn Ruling.crossings_in(self, span: Span) -> Int {
  @counts[@row_at(span.head)..@row_at(span.foot)].sum()
}

// A level that's above or below all the ink counts as its very top or bottom.
fn Ruling.row_at(self, height: F64) -> Int {
  ((height - @top) / row_height).round().to_int_clamped(0, @counts.size)
}

// The count that's reached by enough rows to make a body. A few rows may have more, where arches
// and bars happen to line up, and in a short name those would outweigh the rest.
fn Ruling.steady_peak(self) -> Int { @counts.sorted().reversed().get(least_rows - 1) else 0 }

// A steep ruling can thread two level words that stand at different heights. So how well it fits
// each word, by that word's share of the ink, counts for twice as much as how well it fits them
// all.
fn slope_of(curves: [List<Vector>], words: [Word]) -> F64 {
  slopes = List.filled_by(41, i => F64(i - 20) * 0.02)
  best = slopes.max_by(slope => {
    apart = words.sum(word => ink_in(word.curves) * rule(word.curves, slope).fit().ln())
    rule(curves, slope).fit().ln() + 2.0 * apart / ink_in(curves)
  })

  best else panic("there are 41 slopes")
}

fn ink_in(curves: [List<Vector>]) -> F64 { F64(curves.sum(curve => curve.size)) }

fn busiest_band(curves: [List<Vector>], slope: F64) -> Band {
  ruling = rule(curves, slope)
  (first, end) = busiest_rows(ruling.counts, F64(ruling.steady_peak()) * busy_share)
  (top, bottom) = (ruling.top + F64(first) * row_height, ruling.top + F64(end + 1) * row_height)
  travel = F64(ruling.counts[first..end].sum()) * row_height
  Band { slope: ruling.slope, top: min(top, bottom - least_height), bottom, travel }
}

// The run of rows whose counts are furthest above `busy` in all.
fn busiest_rows(counts: [Int], busy: F64) -> (Int, Int) {
  var best = (0, 0), best_surplus = 0.0, first = 0, surplus = 0.0
  for row, count in counts {
    if surplus <= 0.0 {
      first = row
      surplus = 0.0
    }

    surplus += F64(count) - busy
    if surplus > best_surplus {
      best = (first, row + 1)
      best_surplus = surplus
    }
  }

  best
}

fn body_in(band: Band, curves: [List<Vector>]) -> Body {
  across = curves.flat_map(without_tails).filter(place => band.holds(place)).map(place => place.x)
  anywhere = curves[0][0].x
  top_left = at(across.min() else anywhere, band.top).to_dot()
  bottom_right = at(across.max() else anywhere, band.bottom).to_dot()
  Body {
    left: top_left.x,
    right: bottom_right.x,
    top: top_left.y,
    baseline: bottom_right.y,
    slope: (band.slope * 1000.0).round().to_int_clamped(-1000, 1000),
  }
}

fn without_tails(curve: [Vector]) -> List<Vector> {
  tail = min(tail_dots, curve.size / 4)
  curve[tail..curve.size - tail].map(place => place)
}

// The body's corners, clockwise from the top left. The last two are the ends of the baseline.
pub fn corners(body: Body) -> List<Vector> {
  slope = F64(body.slope) / 1000.0
  places = [
    (body.left, body.top),
    (body.right, body.top),
    (body.right, body.baseline),
    (body.left, body.baseline),
  ]
  places.map(((x, y)) => at(F64(x), F64(y) + slope * F64(x)) / F64(dots.steps_per_point))
}
