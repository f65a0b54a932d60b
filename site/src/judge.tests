import ./hands
import ./ornaments { Ornament }
import ./samples { Sample }
import ./vector { at }

fn fresh_judge() -> Judge {
  signature = hands.signature_of(Sample.amelia.strokes())
  Judge(signature, Frame(signature))
}

fn Judge.cost(self, ornament: Ornament, from: Vector, to: Vector) -> F64 {
  draft = Draft { ornament, root: :apart, lines: [[from, to]], strain: 0.0 }
  @cost_of(draft) else panic("only a spiral is left out")
}

test "once the left is heavy, a line on the right is better than the same line on the left" {
  var judge = fresh_judge()
  judge.note([at(-9.0, 4.0), at(-3.0, 4.0)])
  expect judge.cost(:paraph, at(3.0, 6.0), at(9.0, 6.0)) + 5.0
    < judge.cost(:paraph, at(-9.0, 6.0), at(-3.0, 6.0))
}

test "a line that's to be carried on shouldn't stop just short of other ink" {
  var judge = fresh_judge()
  judge.note([at(4.0, 3.0), at(4.0, 7.0)])
  (left, right) = (at(-3.0, 5.0), at(3.0, 5.0))
  expect judge.cost(:garland, right, left) + 0.5 < judge.cost(:garland, left, right)
  expect judge.cost(:wings, right, left).is_near(judge.cost(:wings, left, right), 0.001)
}
