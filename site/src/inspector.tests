// A slow, plain check of the brief's rules. It works in floats and angles, and shares no code with
// the Signature's own checks.
import ./baseline
import ./signature { Flourish, Signature, Stroke }
import ./vector { Bounds, Vector, at }

data Piece { from: Vector, to: Vector }

fn corner_of(signature: Signature) -> Vector {
  at(F64(signature.nib.across), -F64(signature.nib.up)) / 10.0
}

fn pieces_of(line: [Vector]) -> List<Piece> {
  List.filled_by(max(line.size - 1, 0), i => Piece { from: line[i], to: line[i + 1] })
}

fn intersect(a: Piece, b: Piece) -> Bool {
  (run, other_run, gap) = (a.to - a.from, b.to - b.from, b.from - a.from)
  (t, u) = (gap.cross(other_run) / run.cross(other_run), gap.cross(run) / run.cross(other_run))
  0.001 < t < 0.999 and 0.001 < u < 0.999
}

// How many times a flourish's thick line crosses another thick line.
pub fn blots(signature: Signature) -> Int {
  slant = corner_of(signature).angle()
  written = signature.strokes.flat_map(it => pieces_of(it.dots.map(vector.of_dot)))
  added = signature.flourishes.flat_map(it => pieces_of(it.dots.map(vector.of_dot)))
  var thick = written.filter(piece => is_thick(piece, slant)), count = 0
  for piece in added.filter(piece => is_thick(piece, slant)) {
    count += thick.count(other => intersect(piece, other))
    thick.push(piece)
  }

  count
}

fn is_thick(piece: Piece, slant: F64) -> Bool {
  ((piece.to - piece.from).angle() - slant).sin().abs() > 0.5001
}

// How many times a flourish runs across a stroke, however thin they are.
pub fn crossings(stroke: Stroke, signature: Signature) -> Int {
  written = pieces_of(stroke.dots.map(vector.of_dot))
  added = signature.flourishes.flat_map(it => pieces_of(it.dots.map(vector.of_dot)))
  added.sum(piece => written.count(other => intersect(piece, other)))
}

// How many times the nib's middle or a corner of it is inside a body while drawing a flourish.
pub fn trespasses(signature: Signature) -> Int {
  signature.bodies.sum(body => trespasses_on(baseline.corners(body), signature))
}

// The same for any four corners, in clockwise order, such as where the letters really are.
pub fn trespasses_on(corners: [Vector], signature: Signature) -> Int {
  corner = corner_of(signature)
  places = signature.flourishes.flat_map(it => it.dots.map(vector.of_dot))
  ink = places.flat_map(place => [place - corner, place, place + corner])
  edges = pieces_of(corners + [corners[0]])
  ink.count(place => edges.all(edge => (edge.to - edge.from).cross(place - edge.from) > 0.0))
}

// The flourishes that `after` has gained which begin at the very end of a line that `before` had.
pub fn extensions(before: Signature, after: Signature) -> List<Flourish> {
  lines = before.strokes.map(it => it.dots) + before.flourishes.map(it => it.dots)
  tips = lines.flat_map(dots => [dots[0], dots[dots.size - 1]])
  after.flourishes[before.flourishes.size..].filter(it => tips.has(it.dots[0]))
}

// How many degrees the pen turns by as it goes from an earlier line into a flourish, or at any of
// the flourish's next few dots. Where two lines end together, it's from the one that suits it best.
pub fn sharpest_turn_into(flourish: Flourish, before: Signature) -> F64 {
  lines = before.strokes.map(it => it.dots) + before.flourishes.map(it => it.dots)
  tails = (lines + lines.map(dots => dots.reversed())).filter(it => it.last() == flourish.dots[0])
  turns = tails.filter_map(tail => {
    way = pieces_of(([tail[tail.size - 2]] + flourish.dots[..8]).map(vector.of_dot))
    List.filled_by(way.size - 1, i => degrees_between(way[i], way[i + 1])).max()
  })

  turns.min() else panic("it begins at no end")
}

fn degrees_between(a: Piece, b: Piece) -> F64 {
  (run, other_run) = (a.to - a.from, b.to - b.from)
  run.cross(other_run).atan2(run.dot(other_run)).abs().to_degrees()
}

// The corners of each closed shape in the data of an SVG path.
pub fn shapes_in(path: Str) -> List<List<Vector>> {
  shapes = path.split('Z').list().filter(shape => not shape.is_blank())
  shapes.map(shape => shape.replace("M", "").words().list().map(pair => {
    [x, y] = pair.split(',').list().filter_map(it => it.to_float()) else panic("bad corner: {pair}")
    at(x, y)
  }))
}

// The values that an attribute has in some SVG, in order.
pub fn attributes_in(svg: Str, name: Str) -> List<Text> {
  svg.replace("'", "\"").split_text(" {name}=\"").list()[1..].map(rest => copy rest.cut('"').0)
}

// How many flourishes set off from the last letter, and sink by 0.6 of a small letter's `height`
// before they've gone as far to the right.
pub fn tails(signature: Signature, height: F64) -> Int {
  ink = signature.strokes.flat_map(stroke => stroke.dots.map(vector.of_dot))
  right = vector.bounds_of(ink).high.x
  signature.flourishes.filter(it => it.root == :letter).count(flourish => {
    way = flourish.dots.map(vector.of_dot)
    first_away = way.map(place => place - way[0]).first_where(it => max(it.x, it.y) > 0.6 * height)
    way[0].x > right - height and first_away is some(gone) and gone.y > gone.x
  })
}

// The box round the ink of a piece's SVG file, outline and all, in millimeters. It comes with the
// number of those that a point is drawn as.
pub fn ink_on(svg: Str) -> (Bounds, F64) {
  words = attributes_in(svg, "transform")[0]
    .replace("(", " ")
    .replace(")", " ")
    .words()
    .list()
    .map(it => copy it)
  expect words.size == 5 and words[0] == "translate" and words[3] == "scale"
  [x, y, scale] = words.filter_map(it => it.to_float()) else panic("it's only moved and scaled")
  rim = (attributes_in(svg, "stroke-width")[0].to_float() else panic("no outline")) / 2.0
  corners = attributes_in(svg, "d").flat_map(shapes_in).flat_map(shape => shape)
  (vector.bounds_of(corners.map(it => it * scale + at(x, y))).widened(rim * scale), scale)
}
