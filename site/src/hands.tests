// Handwriting for the tests, in several shapes and sizes.
import gzip
import ./dots { Dot }
import ./pen
import ./ranks { Rank }
import ./samples { Sample }
import ./scribe
import ./signature { Flourish, Loose, Root, Signature, Stroke }
import ./vector { Vector, at }

pub fn signature_of(strokes: [Stroke], breadth: Int = 14, degrees: Int = 35) -> Signature {
  Signature(pen.cut_nib(breadth, degrees), strokes)
}

pub fn moved(strokes: [Stroke], change: fn(Vector) -> Vector) -> List<Stroke> {
  strokes.map(stroke => pen.stroke_along(stroke.dots.map(dot => change(vector.of_dot(dot)))))
}

pub fn through(places: [(F64, F64)]) -> Stroke {
  pen.stroke_along(places.map(((x, y)) => at(x, y)))
}

// It rises by 15 in every 100, about the middle of the pad.
pub fn uphill() -> List<Stroke> {
  moved(Sample.amelia.strokes(), place => at(place.x, place.y - 0.15 * (place.x - 500.0)))
}

// A smaller hand, turned clockwise about the middle of the pad.
pub fn tilted(sample: Sample, degrees: Int) -> List<Stroke> {
  middle = at(500.0, 330.0)
  angle = F64(degrees).to_radians()
  moved(sample.strokes(), place => middle + ((place - middle) * 0.7).turned(angle))
}

// Its small letters are 32 high, and it still stands on (500, 360).
pub fn half_size(sample: Sample) -> List<Stroke> {
  moved(sample.strokes(), place => (place + at(500.0, 360.0)) / 2.0)
}

// A name as wide as the pad, whose small letters are only 19 high.
pub fn tiny() -> List<Stroke> {
  middle = at(500.0, 360.0)
  moved(
    samples.joined_up("Lady Amelia Hermiana Adelaide Lindemann"),
    it => middle + (it - middle) * 0.29,
  )
}

// The baselines are at 240 and 440.
pub fn two_lines() -> List<Stroke> {
  moved(Sample.henry.strokes(), place => place - at(0.0, 120.0))
    + moved(Sample.amelia.strokes(), place => place + at(0.0, 80.0))
}

// The pen runs on from the end of one name to the start of the other. Each is half size, and the
// second is `drop` points lower.
pub fn unlifted(first: Sample, second: Sample, drop: F64) -> List<Stroke> {
  (upper, lower) = (half_size(first), moved(half_size(second), place => place + at(0.0, drop)))
  [pen.stroke_along((upper[0].dots + lower[0].dots).map(vector.of_dot))] + upper[1..] + lower[1..]
}

// "NEIL" in block capitals, which reach from 250 down to 350.
pub fn capitals() -> List<Stroke> {
  [
    through([(300.0, 350.0), (300.0, 250.0), (370.0, 350.0), (370.0, 250.0)]),
    through([(470.0, 250.0), (410.0, 250.0), (410.0, 350.0), (470.0, 350.0)]),
    through([(410.0, 300.0), (455.0, 300.0)]),
    through([(510.0, 250.0), (510.0, 350.0)]),
    through([(555.0, 250.0), (555.0, 350.0), (620.0, 350.0)]),
  ]
}

// "Li", printed a little uphill. The i reaches from 254 down to 334.
pub fn li() -> List<Stroke> {
  [
    through([(400.0, 150.0), (400.0, 350.0), (500.0, 338.0)]),
    through([(530.0, 254.0), (530.0, 334.0)]),
  ]
}

pub fn signed_as(strokes: [Stroke], rank: Rank, seed: Int = 0) -> Signature {
  signed_up_to(signature_of(strokes), rank, seed: seed)
}

// Signs an unsigned name rank by rank. The clerk gets `seed`, the notary the next number, and so
// on.
pub fn signed_up_to(take signature: Signature, rank: Rank, seed: Int = 0) -> Signature {
  for step in 0..Int(rank) { _ = scribe.sign(edit signature, seed + step) }
  expect signature.rank() == rank
  signature
}

// A bare flourish along these dots, which no scribe chose.
pub fn swash(
  dots: [Dot],
  rank: Rank = :clerk,
  root: Root = :apart,
  loose: Loose = :neither,
) -> Flourish {
  Flourish { rank, figure: :swash, root, loose, dots }
}

// A level swash across the whole of Amelia, whose small letters reach from 296 down to 360.
pub fn line_at(y: F64) -> Flourish { swash(through([(100.0, y), (900.0, y)]).dots) }

// An alderman whose flourishes are each one straight move. The notary's crosses the clerk's, and is
// thin with the usual nib, but thick at 45°.
pub fn hemmed_in() -> Signature {
  var signature = signature_of(Sample.amelia.strokes())
  for (rank, from, to) in [
    (Rank.clerk, at(850.0, 450.0), at(850.0, 530.0)),
    (Rank.notary, at(800.0, 499.0), at(900.0, 481.0)),
    (Rank.alderman, at(100.0, 550.0), at(900.0, 550.0)),
  ] {
    expect signature.add(swash([from.to_dot(), to.to_dot()], rank: rank)) is none
  }

  signature
}

// The page saved this before it cut any notches in a body. Don't make it again.
const old_emperor: [u8] = embed "golden/emperor_amelia.json.gz"

pub fn old_save() -> Text { gzip.decompress(old_emperor).utf8_lossy() }
