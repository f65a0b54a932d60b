// Which pointer is writing. A finger may be only a hand that's resting, so it gives way to the rest.
import ./pen { Trail }
import ./vector { Vector }

pub type Pointer = finger | mouse | stylus

// `trail` is the stroke that's under way, and `writer` is what began it.
pub type Grip { pub readonly trail: Trail? = none, writer: Pointer = :mouse }
  // A stroke of the mouse or a stylus is never lost to another pointer.
  claim every pub method except [reach, finish] {
    old @trail is none or old @writer == :finger or (identical(@trail, old @trail) and @writer == old @writer)
  }

pub fn Grip.new() -> Grip { Grip {} }

// A pointer has gone down, on the pad or anywhere else.
pub fn Grip.make_way_for(edit self, pointer: Pointer) {
  claim if old @writer == :finger and pointer != :finger { @trail is none } else { identical(self, old self) }

  if @writer == :finger and pointer != :finger { @trail = none }
}

// Only one pointer writes at a time, so a second finger leaves no mark.
pub fn Grip.begin(edit self, pointer: Pointer, id: Int, place: Vector) {
  spec is_free = old @trail is none or (old @writer == :finger and pointer != :finger)
  claim if is_free {
    identical(@trail, some(Trail(id, place))) and @writer == pointer
  } else {
    identical(self, old self)
  }

  @make_way_for(pointer)
  if @trail is none {
    @trail = Trail(id, place)
    @writer = pointer
  }
}

pub fn Grip.reach(edit self, id: Int, place: Vector) {
  claim (old @trail)?.pointer == id or identical(self, old self)

  if edit @trail is some(trail) and trail.pointer == id { trail.reach(place) }
}

pub fn Grip.finish(edit self) -> Trail? {
  claim identical(result, old @trail) and @trail is none

  @trail.take()
}
