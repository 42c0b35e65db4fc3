// Where the water falls when the bowl is tipped.
import shading { saturate, vec2 }
import ./rules/animal { grains_per_cell, longest_step }
import ./rules/clay { Cell, cell_count }
import ./slab

const whole_portion = 255

// The water thins out over this many cells, so that the animals feel the rim coming.
const rim_width = 3.0

// The rim curves a little between the places where it's measured.
const margin = 0.05

// Each cell's part of the bowl. It's the same for all but those at the rim.
pub fn portions() -> List<u8> {
  List.filled_by(cell_count, cell => {
    share = saturate((room_to_step(cell) - margin) / rim_width).sqrt()
    u8((share * whole_portion).to_int_clamped(0, whole_portion))
  })
}

// How far from the rim an animal would still be, after the worst step that it could take from this
// cell. A stroke's water stops further in, but that would leave too many imprints asleep.
fn room_to_step(cell: Cell) -> F32 {
  reach = 0.5 + F32(longest_step) / grains_per_cell
  var room = slab.inset(slab.middle_of(cell))
  for corner in [vec2(-1, -1), vec2(1, -1), vec2(-1, 1), vec2(1, 1)] {
    room = min(room, slab.inset(slab.middle_of(cell) + corner * reach))
  }

  room
}
