import ../splash

test "a cell stays damp for as many ticks as it has drops" {
  var clay = Clay.new(cell => if cell == 7 { 3 } else { 1 })
  clay.bake()
  clay.bake()
  expect clay.is_damp(7) and not clay.is_damp(8) and not clay.is_all_dry()

  clay.bake()
  expect clay.is_all_dry()
}

test "the bowl pays only for the drops that a cell lacks" {
  var clay = Clay.new(cell => if cell == 0 { 30 } else if cell == 1 { 500 } else { driest })
  for cell in 0..3 { clay.wet(cell, 100) }
  expect clay.moisture[..4] == [100, 500, 100, driest]
  expect clay.bowl == full_bowl - 70 - 100
}

test "an empty bowl wets nothing" {
  var clay = Clay { moisture: List.filled(cell_count, 0), bowl: 150 }
  for cell in 0..3 { clay.wet(cell, 100) }
  expect clay.moisture[..3] == [100, 50, 0] and clay.bowl == 0
}

test percent_left {
  0         => 0
  1         => 1
  100_000   => 1
  100_001   => 2
  9_900_000 => 99
  9_900_001 => 100
}

test "a poured bowl adds to what each cell holds, by its portion, and leaves no odd drop" {
  var clay = Clay { moisture: List.filled(cell_count, driest), bowl: 103 }
  clay.moisture[2] = 500
  var portions = List.filled(cell_count, u8(0))
  (portions[1], portions[2], portions[3]) = (2, 2, 1)
  clay.pour(portions)
  expect clay.moisture[..5] == [driest, 41, 541, 21, driest] and clay.bowl == 0
}

test "the last few drops are poured too, though they don't go round" {
  var clay = Clay { moisture: List.filled(cell_count, -9), bowl: 2 }
  clay.pour(List.filled(cell_count, u8(255)))
  expect clay.moisture.count(moisture => moisture == 1) == 2 and clay.bowl == 0
  expect clay.moisture.count(moisture => moisture == 0) == cell_count - 2
}

// Ways to cut the tablet into bands or blocks. An edge or a stripe would favor some over the rest.
type Cut = thirds_down | thirds_across | blocks | each_row | each_column | slant | back_slant

fn Cut.part_of(self, cell: Cell) -> Int {
  (x, y) = (cell % columns, cell / columns)
  match self {
    :thirds_down => y * 3 / rows
    :thirds_across => x * 3 / columns
    :blocks => y / 16 * columns + x / 16
    :each_row => y
    :each_column => x
    :slant => x + y
    :back_slant => x - y
  }
}

test "however little is poured, each part of the tablet gets its share, however it's cut up" (
  drops_left: u16,
) {
  set_time_limit(10m)
  (bowl, portions) = (Int(drops_left) + 1, splash.portions())
  var clay = Clay { moisture: List.filled(cell_count, driest), bowl }
  clay.pour(portions)

  // The rim is left out, since it gets less.
  inside = List.filled_by(cell_count, cell => cell).filter(cell => portions[cell] == 255)
  mean = F64(inside.sum(cell => drops(clay.moisture[cell]))) / F64(inside.size)
  expect mean * F64(inside.size) >= F64(bowl) * 0.9 - 8
  for cut in Cut.all {
    var surplus = Map<Int, F64>(), sizes = Map<Int, F64>()
    for cell in inside {
      surplus.get_or_insert(cut.part_of(cell), 0) += F64(drops(clay.moisture[cell])) - mean
      sizes.get_or_insert(cut.part_of(cell), 0) += 1
    }

    for part, size in sizes {
      expect (surplus.get(part) else 0).abs() <= 8 + size * mean * 0.03
    }
  }
}
