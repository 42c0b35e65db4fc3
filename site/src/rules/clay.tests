test "a cell stays damp for as many ticks as it has drops" {
  var clay = Clay.new(cell => if cell == 7 { 3 } else { 1 })
  clay.bake()
  clay.bake()
  expect clay.is_damp(7) and not clay.is_damp(8) and not clay.is_all_dry()

  clay.bake()
  expect clay.is_all_dry()
}

test "the bowl pays only for the drops that a cell lacks" {
  var clay = Clay.new(cell => if cell == 0 { 30 } else if cell == 1 { 500 } else { driest })
  for cell in 0..3 { clay.wet(cell, 100) }
  expect clay.moisture[..4] == [100, 500, 100, driest]
  expect clay.bowl == full_bowl - 70 - 100
}

test "an empty bowl wets nothing" {
  var clay = Clay { moisture: List.filled(cell_count, 0), bowl: 150 }
  for cell in 0..3 { clay.wet(cell, 100) }
  expect clay.moisture[..3] == [100, 50, 0] and clay.bowl == 0
}

test "a poured bowl adds to what each cell holds, by its portion, and leaves no odd drop" {
  var clay = Clay { moisture: List.filled(cell_count, driest), bowl: 103 }
  clay.moisture[2] = 500
  var portions = List.filled(cell_count, u8(0))
  (portions[1], portions[2], portions[3]) = (2, 2, 1)
  clay.pour(portions)
  expect clay.moisture[..5] == [driest, 42, 541, 20, driest] and clay.bowl == 0
}

test "the last few drops are poured too, though they don't go round" {
  var clay = Clay { moisture: List.filled(cell_count, -9), bowl: 2 }
  clay.pour(List.filled(cell_count, u8(255)))
  expect clay.moisture[..3] == [1, 1, -9] and clay.bowl == 0
}
