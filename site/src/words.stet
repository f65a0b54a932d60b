// Splits handwriting at its wide upright gaps. Words that lie one over another stay together.
import ./vector { Vector }

// `right` is how far to the right its ink reaches.
pub data Word { curves: List<List<Vector>>, right: F64 }

// A gap is wide if it's over half the height of a middling stroke.
pub fn words_in(curves: [List<Vector>]) -> List<Word> {
  heights = curves.map(it => vector.bounds_of(it).height()).sorted_by(it => it.ordered_bits())
  wide = (heights.get(heights.size / 2) else return []) / 2.0
  var words = List<Word>()
  for curve in curves.sorted_by(it => vector.bounds_of(it).low.x.ordered_bits()) {
    bounds = vector.bounds_of(curve)
    if edit words.last() is some(word) and bounds.low.x <= word.right + wide {
      word.curves.push(curve)
      word.right = max(word.right, bounds.high.x)
    } else {
      words.push(Word { curves: [curve], right: bounds.high.x })
    }
  }

  words
}

test "strokes are one word up to a gap of half their height, in whatever order they were written" {
  lefts: List<F64> = [61.0, 0.0, 40.0, 20.0]
  stems = lefts.map(x => List.filled_by(2, i => vector.at(x, 40.0 * F64(i))))
  expect words_in(stems).map(word => (word.curves.size, word.right)) == [(3, 40.0), (1, 61.0)]
  expect words_in([]).is_empty()
}
