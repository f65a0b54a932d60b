// The paper that's written on.
import ./desk
import ./outline
import ./pen { pad_height, pad_width }
import ./vector { Vector, at }

fn place_of(pointer: PointerEvent) -> Vector {
  at(pointer.x, pointer.y) * (pad_width / max(pointer.width, 1.0))
}

pub view Pad() {
  <div class="pad">
    <svg
      viewBox="0 0 {pad_width} {pad_height}"
      role="img"
      aria-label="Writing pad"
      on.pointerdown={if event.button == 0 { desk.put_pen_down(event.id, place_of(event)) }}
      on.pointermove={desk.move_pen(event.id, place_of(event))}
      on.pointerup={desk.lift_pen(event.id)}
      on.pointercancel={desk.lift_pen(event.id)}
    >
      <g class="ink">
        for i, stroke in desk.work.strokes key i {
          <path class="stroke" d={outline.of_stroke(stroke.dots, desk.work.nib)}/>
        }
        if desk.trail is some(trail) {
          <path class="wet" d={outline.of_stroke(trail.stroke().dots, desk.work.nib)}/>
        }
      </g>
    </svg>
  </div>
}
