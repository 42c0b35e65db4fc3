// The water in the clay and in the bowl. The tablet is a grid of cells, and one drop keeps one cell
// damp for one tick.

pub const ticks_per_second = 30

pub const columns = 256
pub const rows = 144
pub const cell_count = columns * rows

pub const full_bowl = 10_000_000
pub const wettest = 600 * ticks_per_second
pub const driest = -120 * ticks_per_second

// Cells are numbered in rows from the top left.
pub type Cell = Int where 0 <= it < cell_count

// Above zero, this is how many drops a cell holds. Below zero, it counts the ticks for which the
// cell has baked, which is what opens the cracks.
pub type Moisture = i32 where driest <= it <= wettest

// How many ticks of sun one tick is worth. It's 1 everywhere but in the kiln.
pub type Heat = i32 where 1 <= it <= wettest

pub type Clay { pub readonly moisture: List<Moisture>, pub readonly bowl: Size }
  where moisture.size == cell_count
  claim @bowl <= full_bowl
  // The bowl never refills.
  claim every method { @bowl <= old @bowl }

pub fn Clay.new(moisture_of: fn(Cell) -> Moisture) -> Clay {
  claim result.bowl == full_bowl

  Clay { moisture: List.filled_by(cell_count, cell => moisture_of(cell)), bowl: full_bowl }
}

pub spec fn Clay.water(self) -> Int { @bowl + @moisture.sum(drops) }

pub fn drops(moisture: Moisture) -> Int {
  claim result == (if moisture > 0 { Int(moisture) } else { 0 })

  max(Int(moisture), 0)
}

// It rounds up, so that only an empty bowl shows as 0.
pub fn percent_left(bowl: Size) -> Int { (bowl * 100).ceil_div(full_bowl) }

pub fn Clay.is_damp(self, cell: Cell) -> Bool {
  claim result == (drops(@moisture[cell]) > 0)

  @moisture[cell] > 0
}

pub fn Clay.is_all_dry(self) -> Bool {
  claim result == every cell in 0..cell_count { drops(@moisture[cell]) == 0 }

  @moisture.all(moisture => moisture <= 0)
}

pub fn Clay.bake(edit self, heat: Heat = 1) {
  claim is_baked(old self, self, heat)
  claim if heat == 1 { is_baked_once(old self, self) }

  for edit moisture in @moisture { moisture = max(moisture - heat, driest) }
}

// Every cell loses the same, so none dries before a drier one.
pub spec fn is_baked(before: Clay, after: Clay, heat: Heat) -> Bool {
  after.bowl == before.bowl and every cell in 0..cell_count {
    after.moisture[cell] == max(before.moisture[cell] - heat, driest)
  }
}

// One tick of sun takes a drop from every cell that has one, and bakes the others a little more.
pub spec fn is_baked_once(before: Clay, after: Clay) -> Bool {
  after.bowl == before.bowl and every cell in 0..cell_count {
    drops(after.moisture[cell]) == max(drops(before.moisture[cell]) - 1, 0)
      and after.moisture[cell] == max(before.moisture[cell] - 1, driest)
  }
}

// Whatever was poured meanwhile, the only water that's gone is a drop from each cell that was damp
// in the sun. Those are the cells that haven't begun to bake.
pub spec fn loses_only_to_the_sun(before: Clay, after: Clay) -> Bool {
  after.water() == before.water() - after.moisture.count(moisture => moisture >= 0)
    and every cell in 0..cell_count { after.moisture[cell] >= before.moisture[cell] - 1 }
}

pub fn Clay.wet(edit self, cell: Cell, wanted: Moisture) {
  claim is_topped_up(old self, self, cell, wanted)
  claim is_only_wetted(old self, self)

  held = drops(@moisture[cell])
  poured = min(Int(wanted) - held, @bowl)
  if poured <= 0 { return }
  @moisture[cell] = i32(held + poured)
  @bowl -= poured
}

// One cell comes up to `wanted` drops, or as near to that as the bowl allows, and no other changes.
pub spec fn is_topped_up(before: Clay, after: Clay, cell: Cell, wanted: Moisture) -> Bool {
  had = drops(before.moisture[cell])
  drops(after.moisture[cell]) == max(had, min(Int(wanted), had + before.bowl))
    and every other in 0..cell_count {
      other == cell or after.moisture[other] == before.moisture[other]
    }
}

// Water is neither made nor spilled, none goes back into the bowl, and no cell is left drier.
pub spec fn is_only_wetted(before: Clay, after: Clay) -> Bool {
  after.water() == before.water()
    and after.bowl <= before.bowl
    and every cell in 0..cell_count { after.moisture[cell] >= before.moisture[cell] }
}
