// The paper that's written on.
import browser
import ./desk
import ./double_press
import ./framing
import ./grip { Pointer }
import ./ink { Ink, Shape }
import ./outline
import ./pen { pad_height, pad_width }
import ./specimen
import ./vector { Vector, at }
import ./working { Legend, Markings }

fn place_of(pointer: PointerEvent) -> Vector {
  at(pointer.x, pointer.y) * (pad_width / max(pointer.width, 1.0))
}

// A page that's busy hears of several moves as one, which has only the last of their places. The
// browser gives the rest, though only on https and localhost.
fn places_passed(move: PointerEvent) -> List<Vector> {
  merged = browser.event_of(move.handle)?.as<browser.PointerEvent>()
  parts = if merged is some(it) and it.supports("getCoalescedEvents") {
    it.get_coalesced_events()
  } else {
    []
  }

  if parts.is_empty() { return [place_of(move)] }
  (left, top) = (move.client_x - move.x, move.client_y - move.y)
  parts.map(part => place_of(PointerEvent {
    ..move,
    x: part.client_x - left,
    y: part.client_y - top,
  }))
}

pub fn kind_of(pointer: PointerEvent) -> Pointer {
  if pointer.touch { :finger } else if pointer.pen { :stylus } else { :mouse }
}

pub view Pad() {
  live camera = framing.camera_for(desk.work)

  <div class="pad paper" class.signed={desk.is_signed}>
    <svg
      viewBox="0 0 {pad_width} {pad_height}"
      role="img"
      aria-label="Writing pad"
      // The pen goes down at the press, so dropping the click would come too late for it.
      on.pointerdown={
        if event.button == 0 and not double_press.is_ignoring {
          desk.put_pen_down(kind_of(event), event.id, place_of(event))
        }
      }
      on.pointermove={for place in places_passed(event) { desk.move_pen(event.id, place) }}
      on.pointerup={desk.lift_pen(event.id)}
      on.pointercancel={desk.lift_pen(event.id)}
    >
      <g
        class="camera"
        style.translate="{@camera.shift.x}px {@camera.shift.y}px"
        style.scale={@camera.scale}
      >
        <Ink signature={desk.work} rank={desk.rank} drawn={desk.drawn}/>
        if desk.shows_working { <Markings/> }
      </g>
      if desk.trail is some(trail) {
        <Shape class="ink wet" d={outline.of_stroke(trail.stroke().dots, desk.work.nib)}/>
      }
    </svg>
    <p class="resting" role="status">
      if desk.ignores_fingers { "Stylus in use, so fingers leave no mark until New name." }
    </p>
    if desk.shows_working and not desk.is_blank { <Legend/> }
    if desk.is_blank and desk.trail is none {
      <div class="invitation">
        <svg class="watermark" viewBox="-650 -290 2290 1420" aria-hidden="true">
          <Ink signature={specimen.signed} rank={:emperor}/>
        </svg>
        <p>"Write a name here"</p>
      </div>
    }
  </div>
}
