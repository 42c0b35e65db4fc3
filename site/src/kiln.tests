import ./rules/clay { Moisture }

test "the kiln dries any clay within five seconds, driest first, and is done within eight" (
  amounts: [Moisture; 3],
) {
  set_time_limit(10m)
  var kiln = Kiln(), inside = Clay.new(cell => amounts[cell % 3])
  kiln.light()
  var damp_for = [0; 3], ticks = 0
  while not kiln.is_done() {
    inside.bake(heat: kiln.tick(inside))
    ticks += 1
    for cell in 0..3 {
      if inside.is_damp(cell) { damp_for[cell] += 1 }
    }
  }

  expect ticks < 8 * ticks_per_second and inside.is_all_dry()
  for cell in 0..3 {
    expect damp_for[cell] < 5 * ticks_per_second

    // It's never slower than the sun.
    expect damp_for[cell] <= clay.drops(amounts[cell])
    for other in 0..3 {
      if amounts[cell] <= amounts[other] { expect damp_for[cell] <= damp_for[other] }
    }
  }
}

test "the wettest clay is still damp after three seconds, and half as wet has dried" {
  var kiln = Kiln(), inside = Clay.new(cell => if cell == 0 { clay.wettest } else { 9000 })
  kiln.light()
  for _ in 0..3 * ticks_per_second { inside.bake(heat: kiln.tick(inside)) }
  expect inside.is_damp(0) and not inside.is_damp(1)
}
