// A map of the open paper round a signature, in the units of a Frame.
import ./curves
import ./vector { Vector, at }

// Ink that's further off than this doesn't crowd a line.
const elbow_room = 0.5

const cell_size = 0.1
const cells_across = 360
const stamp_cells = 5

// The nearest ink to one cell of the map, and the way that it runs.
data Nearest { distance: F64 = elbow_room, direction: Vector = Vector {}, is_letter: Bool = false }

pub type Space { cells: List<Nearest> }

pub fn Space.new() -> Space {
  Space { cells: List.filled(cells_across * cells_across, Nearest {}) }
}

// Paper beyond the edge of the map has no cell, and counts as open.
fn cell_at(place: Vector) -> Int? {
  column = try (place.x / cell_size + F64(cells_across / 2) + 0.5).to_int(0, cells_across - 1)
  row = try (place.y / cell_size + F64(cells_across / 2) + 0.5).to_int(0, cells_across - 1)
  row * cells_across + column
}

pub fn Space.mark(edit self, curve: [Vector], is_letter: Bool) {
  for step in steps_along(curve, cell_size) {
    for row in -stamp_cells..=stamp_cells {
      for column in -stamp_cells..=stamp_cells {
        offset = at(F64(column), F64(row)) * cell_size
        cell = cell_at(step.place + offset) else continue
        if offset.length() < @cells[cell].distance {
          @cells[cell] = Nearest { distance: offset.length(), direction: step.direction, is_letter }
        }
      }
    }
  }
}

// Whether the curve would be well away from all ink, if it were moved by `shift`.
pub fn Space.has_room_for(self, curve: [Vector], shift: Vector) -> Bool {
  curve.all(place => match cell_at(place + shift) {
    some(cell) => @cells[cell].distance >= elbow_room
    none => true
  })
}

// How cramped a curve would look. A clean crossing at a right angle costs a little, running close
// beside a line costs more, and coming near the handwriting costs the most.
pub fn Space.crowding(self, curve: [Vector]) -> F64 {
  var total = 0.0
  for step in steps_along(curve, cell_size) {
    cell = cell_at(step.place) else continue
    nearest = @cells[cell]
    closeness = 1.0 - nearest.distance / elbow_room
    parallel = 1.0 - step.direction.cross(nearest.direction).abs()
    total += closeness * closeness
      * (0.3 + 2.0 * parallel + if nearest.is_letter { 1.0 } else { 0.0 })
  }

  total
}

// How much a curve runs close beside other parts of itself.
pub fn self_crowding(curve: [Vector]) -> F64 {
  (spacing, room) = (0.2, 0.3)
  steps = steps_along(curve, spacing)
  var total = 0.0
  for later in 8..steps.size {
    for earlier in 0..later - 7 {
      gap = steps[later].place - steps[earlier].place
      if gap.x.abs() > room or gap.y.abs() > room { continue }
      parallel = 1.0 - steps[later].direction.cross(steps[earlier].direction).abs()
      total += max(0.0, 1.0 - gap.length() / room) * parallel * parallel
    }
  }

  total
}

data Step { place: Vector, direction: Vector }

fn steps_along(curve: [Vector], spacing: F64) -> List<Step> {
  places = curves.evenly_spaced(curve, spacing)
  List.filled_by(max(places.size - 1, 0), i => {
    move = places[i + 1] - places[i]
    Step { place: places[i], direction: move / max(move.length(), 0.0001) }
  })
}
