// A flourish that dropped straight from the last letter's foot would read as a tail, and turn an a
// into a g, or an i into a j. So it has to sweep outward first.
import math { pi }
import ./baseline
import ./body { Body }
import ./dots { Dot }
import ./drafts { Draft }
import ./ends { End }
import ./signature { Stroke }
import ./sweeps { Pose }
import ./vector { Vector, toward }

// In the units of a Frame, a flourish has to get `way_out` to the right of a foot before it sinks
// `deepest` below it.
const way_out = 1.0
const deepest = 0.5

// The ends that point down, in the right half of a line of writing, and aren't tails already.
pub fn feet_of(strokes: [Stroke]) -> List<Dot> {
  lines = baseline.bodies_of(strokes)
  ends.written_ends(strokes)
    .filter(end => points_down(end) and lines.any(line => is_in_right_half(end.dot, line)))
    .map(end => end.dot)
}

fn points_down(end: End) -> Bool { end.pose.heading.sin() > 0.5 }

// A letter may stand a little below the baseline that was found.
fn is_in_right_half(dot: Dot, line: Body) -> Bool {
  level = dot.y - line.slope * dot.x / 1000
  2 * dot.x >= line.left + line.right
    and line.top <= level <= line.baseline + (line.baseline - line.top) / 3
}

// The pen turns outward from a foot along `way`, as a joined letter's does, and comes to a new
// `end`.
pub data Exit { way: List<Vector>, end: End }

const exit_radius = 0.32
const exit_heading = -0.5
const exit_steps = 12

pub fn exit_from(foot: End) -> Exit {
  turn = exit_heading - foot.pose.heading
  center = foot.pose.place + toward(foot.pose.heading - pi / 2.0) * exit_radius
  arc = List.filled_by(exit_steps + 1, i => {
    center + (foot.pose.place - center).turned(turn * F64(i) / F64(exit_steps))
  })

  pose = Pose { place: arc[exit_steps], heading: exit_heading }
  Exit { way: arc[..exit_steps], end: End { ..foot, pose } }
}

// A draft that sets off from an exit is given that way in, or is none if it then sinks too soon.
pub fn led_in(take draft: Draft, exits: [Exit]) -> Draft? {
  for edit line in draft.lines {
    exit = exits.first_where(it => it.end.pose.place == line[0]) else continue
    line = exit.way + line
    if not sweeps_outward(line) { return none }

    // An exit faces away from the name, and would otherwise tempt an underline to lie beside it.
    if draft.ornament == :underline and line.all(place => place.x > 0.0) { return none }
  }

  draft
}

fn sweeps_outward(line: [Vector]) -> Bool {
  for place in line {
    gone = place - line[0]
    if gone.y > deepest { return false }
    if gone.x >= way_out { return true }
  }

  true
}
