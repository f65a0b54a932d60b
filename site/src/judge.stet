// Says how good a draft would look, by its balance and the open space round it. Whether it's
// allowed at all is for the Signature to say.
import math { pi }
import ./curves
import ./drafts { Draft }
import ./frame { Frame }
import ./signature { Signature }
import ./space { Space }
import ./sweeps
import ./vector { Vector, toward }

// Carrying on from a free end is worth this much awkwardness.
const cost_of_standing_apart = 14.0

// `weight` is the length of all the flourishes so far, and `moment` how far they lean to the right.
pub type Judge { pub readonly space: Space, weight: F64 = 0.0, moment: F64 = 0.0 }

pub fn Judge.new(signature: Signature, frame: Frame) -> Judge {
  var judge = Judge { space: Space() }
  for stroke in signature.strokes { judge.space.mark(frame.curve_of(stroke.dots), true) }
  for flourish in signature.flourishes { judge.note(frame.curve_of(flourish.dots)) }
  judge
}

// Takes account of a flourish that has been added.
pub fn Judge.note(edit self, line: [Vector]) {
  @space.mark(line, false)
  (weight, moment) = weighed(line)
  @weight += weight
  @moment += moment
}

// Lower is better. Most spirals are only grace notes, and are left out unless they have plenty of
// room. A sprig is a signing's last chance of carrying on from an end.
pub fn Judge.cost_of(self, draft: Draft) -> F64? {
  crowding = draft.lines.sum(line => @crowding(line, draft.root != :apart))
  is_grace_note = draft.ornament.figure == :spiral and draft.ornament != :sprig
  if is_grace_note and crowding > most_crowding(draft) { return none }
  walled_in = if draft.ornament.loose == :neither {
    0.0
  } else {
    draft.lines.sum(line => @crowding_ahead(line))
  }

  apart = if draft.root == :apart { cost_of_standing_apart } else { 0.0 }
  crowding + 0.5 * walled_in + 3.0 * @lean_with(draft).abs() + draft.strain + apart
}

// A spiral is held to a higher standard among the letters than out among the flourishes.
fn most_crowding(spiral: Draft) -> F64 {
  if spiral.root == :letter { 3.0 } else { 7.0 }
}

// A loose end needs some open paper ahead of it, for a later signing.
fn Judge.crowding_ahead(self, line: [Vector]) -> F64 {
  end = sweeps.pose_at_end(line)
  middle = end.place + toward(end.heading) * 0.6
  @space.crowding(List.filled_by(13, i => middle + toward(F64(i) * pi / 6.0) * 0.8))
}

// A line that's joined to an end can't help starting close to it.
fn Judge.crowding(self, line: [Vector], is_joined: Bool) -> F64 {
  places = curves.evenly_spaced(line, 0.1)
  first = if is_joined { min(5, places.size) } else { 0 }
  @space.crowding(places[first..]) + space.self_crowding(places)
}

// How far right of the middle the ink would balance. The name itself steadies it a little.
fn Judge.lean_with(self, draft: Draft) -> F64 {
  added = draft.lines.map(weighed)
  (@moment + added.sum(it => it.1)) / (10.0 + @weight + added.sum(it => it.0))
}

fn weighed(line: [Vector]) -> (F64, F64) {
  var weight = 0.0, moment = 0.0
  for i in 1..line.size {
    length = line[i].distance_to(line[i - 1])
    weight += length
    moment += length * (line[i].x + line[i - 1].x) / 2.0
  }

  (weight, moment)
}
