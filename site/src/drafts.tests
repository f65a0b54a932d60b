import ./figures { arc }

test "the way from an end to an ornament is shorter than the name is wide" {
  (line, span) = (arc(4.0, 20.0), each(6.0, 9.5))
  var lengths = List<F64>(), dice = Dice(1)
  for _ in 0..300 {
    place = at(dice.between(-6.0, 6.0), dice.between(-3.0, 1.0))
    pose = Pose { place, heading: dice.between(-3.14, 3.14) }
    end = End { dot: place.to_dot(), pose, spin: none, root: :letter }
    whole = joined(end, line, :underline, at(0.0, 1.0), span, Space(), edit dice) else continue
    lead = whole.lines[0][..whole.lines[0].size - line.size + 1]
    lengths.push(List.filled_by(lead.size - 1, i => lead[i].distance_to(lead[i + 1])).sum())
  }

  expect lengths.size > 50 and lengths.all(length => length < span)
}

test "no spiral sets off with a corner, however small it is" {
  var count = 0, dice = Dice(4)
  for _ in 0..600 {
    pose = Pose { place: at(0.0, 0.0), heading: dice.between(-3.14, 3.14) }
    end = End { dot: pose.place.to_dot(), pose, spin: none, root: :letter }
    wound = spiral(end, :sprig, edit dice) else continue
    first_step = curves.evenly_spaced(wound.lines[0], 0.06)[1]
    expect sweeps.within_half_turn(first_step.angle() - pose.heading).abs().to_degrees() < 13.0
    count += 1
  }

  expect count > 300
}
