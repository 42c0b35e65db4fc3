import ./rules/animal { Animal, Pose, Urge }
import ./rules/clay { Clay }

test "all the clay that's inside the rim gets the same portion, and the very rim less or none" {
  for cell, portion in portions() {
    inset = slab.inset(slab.middle_of(cell))
    if inset > 5 { expect portion == whole_portion }
    if 1.6 < inset < 3 { expect 0 < portion < whole_portion }
    if inset < 1 { expect portion == 0 }
  }
}

// Every slab has the same outline, and an animal only steps from a cell that's damp.
test "no step leaves the tablet from any cell that gets water, whatever the animal wants" {
  var wetted = Clay.new(_ => 0)
  wetted.pour(portions())
  for cell in 0..cell_count {
    middle = slab.middle_of(cell)
    if not wetted.is_damp(cell) or slab.inset(middle) > 5 { continue }
    for from in 0..25 {
      start = middle + (vec2(F32(from % 5), F32(from / 5)) - 2) * 0.2499
      for way in 0..9 {
        step = slab.step_of((vec2(F32(way % 3), F32(way / 3)) - 1) * 100)
        var goat = Animal {
          state: :set,
          species: :goats,
          pose: Pose { place: slab.place_of(start) },
        }

        goat.tick(true, Urge { step })
        expect slab.inset(slab.vector_of(goat.pose.place)) > 0
      }
    }
  }
}
