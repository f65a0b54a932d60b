// What the Signature's checks are for, said of points on the paper. These claims don't mention the
// checks, so a slip in one of those can't hide in both. None of this file ever runs.
import ./body { holds }
import ./dots { Dot, coincide, move_to, no_meeting_is_missed, only_the_joint_is_shared }
import ./signature { Signature }
import ./specks { Speck, no_drawn_ink_gets_in }

// No point of a flourish, as it's drawn, lies in the body of any line of writing.
pub proof fn flourishes_are_drawn_outside_the_letters(
  signature: Signature,
  index: Int,
  at: Int,
  speck: Speck,
) {
  require 0 <= index < signature.flourishes.size, 1 <= at < signature.flourishes[index].dots.size

  spec move = move_to(signature.flourishes[index].dots, at)

  require speck.is_ink_of(move, signature.nib)

  claim every body in signature.bodies { not holds(body, speck.x(), speck.y(), speck.parts()) }

  prove every body in signature.bodies { not holds(body, speck.x(), speck.y(), speck.parts()) } by {
    no_drawn_ink_gets_in(body, move, signature.nib, speck)
  }
}

// If a flourish and an earlier line are both thick at a point that they share, the flourish starts
// there, and the line starts or stops there.
pub proof fn thick_lines_meet_only_end_to_end(
  signature: Signature,
  index: Int,
  line: [Dot],
  at: Int,
  over: Int,
  along: Int,
  across: Int,
  parts: Int,
) {
  require 0 <= index < signature.flourishes.size
  require (any stroke in signature.strokes { identical(stroke.dots[..], line) })
    or (any i in 0..index { identical(signature.flourishes[i].dots[..], line) })
  require 1 <= at < signature.flourishes[index].dots.size, 1 <= over < line.size

  spec top = move_to(signature.flourishes[index].dots, at)
  spec under = move_to(line, over)

  require signature.nib.is_thick(top), signature.nib.is_thick(under)
  require coincide(top, under, along, across, parts)

  claim at == 1 and along == 0
  claim (over == 1 and across == 0) or (over == line.size - 1 and across == parts)

  no_meeting_is_missed(top, under, along, across, parts)
  if top.carries_on(under) { only_the_joint_is_shared(top, under, along, across, parts) }
  if top.carries_on(under.reversed()) {
    only_the_joint_is_shared(top, under.reversed(), along, parts - across, parts)
  }
}

// And two thick moves of one flourish share no point, but where the one leads into the other.
pub proof fn a_flourish_never_crosses_itself_thickly(
  signature: Signature,
  index: Int,
  at: Int,
  over: Int,
  along: Int,
  across: Int,
  parts: Int,
) {
  require 0 <= index < signature.flourishes.size
  require 1 <= over < at < signature.flourishes[index].dots.size

  spec top = move_to(signature.flourishes[index].dots, at)
  spec under = move_to(signature.flourishes[index].dots, over)

  require signature.nib.is_thick(top), signature.nib.is_thick(under)
  require coincide(top, under, along, across, parts)

  claim over == at - 1 and along == 0 and across == parts

  no_meeting_is_missed(top, under, along, across, parts)
  only_the_joint_is_shared(top, under, along, across, parts)
}

// Where two flourishes set off thickly from one dot, no thick stroke starts or stops.
pub proof fn an_end_is_carried_on_once(signature: Signature, first: Int, second: Int, stroke: Int) {
  require 0 <= first < second < signature.flourishes.size, 0 <= stroke < signature.strokes.size

  spec one = signature.flourishes[first].dots
  spec other = signature.flourishes[second].dots
  spec line = signature.strokes[stroke].dots

  require one.size > 1, other.size > 1, line.size > 1, one[0] == other[0]
  require signature.nib.is_thick(move_to(one, 1)), signature.nib.is_thick(move_to(other, 1))

  claim if signature.nib.is_thick(move_to(line, 1)) { line[0] != one[0] }
  claim if signature.nib.is_thick(move_to(line, line.size - 1)) { line[line.size - 1] != one[0] }
}

// Nor does a thick flourish that came before them both.
pub proof fn a_flourish_is_carried_on_once(
  signature: Signature,
  earlier: Int,
  first: Int,
  second: Int,
) {
  require 0 <= earlier < first < second < signature.flourishes.size

  spec line = signature.flourishes[earlier].dots
  spec one = signature.flourishes[first].dots
  spec other = signature.flourishes[second].dots

  require one.size > 1, other.size > 1, line.size > 1, one[0] == other[0]
  require signature.nib.is_thick(move_to(one, 1)), signature.nib.is_thick(move_to(other, 1))

  claim if signature.nib.is_thick(move_to(line, 1)) { line[0] != one[0] }
  claim if signature.nib.is_thick(move_to(line, line.size - 1)) { line[line.size - 1] != one[0] }
}
