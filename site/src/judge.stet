// Says how good a draft would look, by its balance and the open space round it. Whether it's
// allowed at all is for the Signature to say.
import ./curves
import ./drafts { Draft }
import ./frame { Frame }
import ./signature { Signature }
import ./space { Space }
import ./vector { Vector }

// Carrying on from a free end is worth this much awkwardness.
const cost_of_standing_apart = 14.0

// `weight` is the length of all the flourishes so far, and `moment` how far they lean to the right.
pub type Judge { pub readonly space: Space, weight: F64 = 0.0, moment: F64 = 0.0 }

pub fn Judge.new(signature: Signature, frame: Frame) -> Judge {
  var judge = Judge { space: Space() }
  for stroke in signature.strokes { judge.space.mark(frame.curve_of(stroke.dots), true) }
  for flourish in signature.flourishes { judge.note(frame.curve_of(flourish.dots)) }
  judge
}

// Takes account of a flourish that has been added.
pub fn Judge.note(edit self, line: [Vector]) {
  @space.mark(line, false)
  (weight, moment) = weighed(line)
  @weight += weight
  @moment += moment
}

// Lower is better. It's none for a draft that's too cramped to be worth having.
pub fn Judge.cost_of(self, draft: Draft, most_crowding: F64) -> F64? {
  crowding = draft.lines.sum(line => @crowding(line, draft.root != :apart))
  if crowding > most_crowding * F64(draft.lines.size) { return none }
  apart = if draft.root == :apart { cost_of_standing_apart } else { 0.0 }
  crowding + 3.0 * @lean_with(draft).abs() + draft.strain + apart
}

// A line that's joined to an end can't help starting close to it.
fn Judge.crowding(self, line: [Vector], is_joined: Bool) -> F64 {
  places = curves.evenly_spaced(line, 0.1)
  first = if is_joined { min(5, places.size) } else { 0 }
  @space.crowding(places[first..]) + space.self_crowding(places)
}

// How far right of the middle the ink would balance. The name itself steadies it a little.
fn Judge.lean_with(self, draft: Draft) -> F64 {
  added = draft.lines.map(weighed)
  (@moment + added.sum(it => it.1)) / (10.0 + @weight + added.sum(it => it.0))
}

fn weighed(line: [Vector]) -> (F64, F64) {
  var weight = 0.0, moment = 0.0
  for i in 1..line.size {
    length = line[i].distance_to(line[i - 1])
    weight += length
    moment += length * (line[i].x + line[i - 1].x) / 2.0
  }

  (weight, moment)
}
