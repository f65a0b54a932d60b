// What's on the desk, and everything that can be done to it.
import ./baseline
import ./pen { Trail }
import ./samples { Sample }
import ./signature { Signature, Stroke }
import ./vector { Vector }

pub var work = Signature(pen.cut_nib(12, 35), [], [])
pub var trail: Trail? = none

pub live is_blank = @work.strokes.is_empty()

// Only one pointer writes at a time, so a second finger leaves no mark.
pub fn put_pen_down(pointer: Int, place: Vector) {
  if @trail is none { @trail = Trail(pointer, place) }
}

pub fn move_pen(pointer: Int, place: Vector) {
  if edit @trail is some(trail) and trail.pointer == pointer { trail.reach(place) }
}

pub fn lift_pen(pointer: Int) {
  if @trail is some(trail) and trail.pointer == pointer { write(@work.strokes + [trail.stroke()]) }
}

pub fn borrow(sample: Sample) { write(sample.strokes()) }

pub fn start_over() { write([]) }

fn write(take strokes: List<Stroke>) {
  @trail = none
  @work = Signature(@work.nib, strokes, baseline.bodies_of(strokes))
}
