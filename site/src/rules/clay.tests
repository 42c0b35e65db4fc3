test "a cell stays damp for as many ticks as it has drops" {
  var clay = Clay.new(cell => if cell == 7 { 3 } else { 1 })
  clay.bake()
  clay.bake()
  expect clay.is_damp(7) and not clay.is_damp(8) and not clay.is_all_dry()

  clay.bake()
  expect clay.is_all_dry()
}

test "the bowl pays only for the drops that a cell lacks" {
  var clay = Clay.new(cell => if cell == 0 { 30 } else if cell == 1 { 500 } else { driest })
  for cell in 0..3 { clay.wet(cell, 100) }
  expect clay.moisture[..4] == [100, 500, 100, driest]
  expect clay.bowl == full_bowl - 70 - 100
}

test "an empty bowl wets nothing" {
  var clay = Clay { moisture: List.filled(cell_count, 0), bowl: 150 }
  for cell in 0..3 { clay.wet(cell, 100) }
  expect clay.moisture[..3] == [100, 50, 0] and clay.bowl == 0
}
