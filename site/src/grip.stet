// Which pointer is writing. A finger may be only a hand that's resting, so it gives way to the
// rest.
import ./pen { Trail }
import ./vector { Vector }

pub type Pointer = finger | mouse | stylus

// `trail` is the stroke that's under way, and `writer` is what began it.
pub type Grip {
  pub readonly trail: Trail? = none,
  writer: Pointer = :mouse,
  pub readonly ignores_fingers: Bool = false,
}
  // Once a stylus has touched the pad no finger writes, until fingers are let back.
  claim not (@ignores_fingers and @writer == :finger and @trail is not none)
  claim every pub method except [let_fingers_back] { @ignores_fingers or not old @ignores_fingers }
  // Nothing else shuts them out.
  claim every pub method except [touch_pad] { old @ignores_fingers or not @ignores_fingers }
  // A stroke of the mouse or a stylus is never lost to another pointer.
  claim every pub method except [reach, finish] {
    old @trail is none
      or old @writer == :finger
      or (identical(@trail, old @trail) and @writer == old @writer)
  }

pub fn Grip.new() -> Grip { Grip {} }

// A pointer has gone down, on the pad or anywhere else.
pub fn Grip.make_way_for(edit self, pointer: Pointer) {
  claim if old @writer == :finger and pointer != :finger {
    @trail is none
  } else {
    identical(self, old self)
  }

  if @writer == :finger and pointer != :finger { @trail = none }
}

// Returns false for a finger that's taken to be a resting hand. A hand shifts between letters, so
// that's every finger once a stylus has been used.
pub fn Grip.touch_pad(edit self, pointer: Pointer) -> Bool {
  claim @ignores_fingers == (old @ignores_fingers or pointer == :stylus)
  claim result == not (pointer == :finger and @ignores_fingers)
  claim pointer != :finger or identical(self, old self)
  claim pointer == :finger or @trail is none or @writer != :finger

  @make_way_for(pointer)
  if pointer == :stylus { @ignores_fingers = true }
  @heeds(pointer)
}

fn Grip.heeds(self, pointer: Pointer) -> Bool { pointer != :finger or not @ignores_fingers }

pub fn Grip.let_fingers_back(edit self) {
  claim not @ignores_fingers

  @ignores_fingers = false
}

// Only one pointer writes at a time, so a second finger leaves no mark.
pub fn Grip.begin(edit self, pointer: Pointer, id: Int, place: Vector) {
  claim if old @trail is none and @heeds(pointer) {
    identical(@trail, some(Trail(id, place))) and @writer == pointer
  } else {
    identical(self, old self)
  }

  if @trail is none and @heeds(pointer) {
    @trail = Trail(id, place)
    @writer = pointer
  }
}

pub fn Grip.reach(edit self, id: Int, place: Vector) {
  claim (old @trail)?.pointer == id or identical(self, old self)

  if edit @trail is some(trail) and trail.pointer == id { trail.reach(place) }
}

pub fn Grip.finish(edit self) -> Trail? {
  claim identical(result, old @trail) and @trail is none

  @trail.take()
}
