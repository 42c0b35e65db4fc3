// The water in the clay and in the bowl. The tablet is a grid of cells, and one drop keeps one cell
// damp for one tick.

pub const ticks_per_second = 30

pub const columns = 256
pub const rows = 144
pub const cell_count = columns * rows

pub const full_bowl = 10_000_000
pub const wettest = 600 * ticks_per_second
pub const driest = -120 * ticks_per_second

// Cells are numbered in rows from the top left.
pub type Cell = Int where 0 <= it < cell_count

// Above zero, this is how many drops a cell holds. Below zero, it counts the ticks for which the
// cell has baked, which is what opens the cracks.
pub type Moisture = i32 where driest <= it <= wettest

pub type Clay { pub readonly moisture: List<Moisture>, pub readonly bowl: Size }
  where moisture.size == cell_count
  claim @bowl <= full_bowl

pub fn Clay.new(moisture_of: fn(Cell) -> Moisture) -> Clay {
  claim result.bowl == full_bowl

  Clay { moisture: List.filled_by(cell_count, cell => moisture_of(cell)), bowl: full_bowl }
}

pub fn drops(moisture: Moisture) -> Int { max(Int(moisture), 0) }

pub fn Clay.is_damp(self, cell: Cell) -> Bool {
  claim result == (drops(@moisture[cell]) > 0)

  @moisture[cell] > 0
}

pub fn Clay.is_all_dry(self) -> Bool { @moisture.all(moisture => moisture <= 0) }

// One tick of sun takes a drop from every cell that has one.
pub fn Clay.bake(edit self) {
  claim @bowl == old @bowl
  claim every cell in 0..cell_count {
    drops(@moisture[cell]) == max(drops((old @moisture)[cell]) - 1, 0)
  }

  for edit moisture in @moisture { moisture = max(moisture - 1, driest) }
}

// Tops a cell up to `wanted` drops, or as near to that as the bowl allows.
pub fn Clay.wet(edit self, cell: Cell, wanted: Moisture) {
  spec had = drops(old @moisture[cell])

  claim drops(@moisture[cell]) == max(had, min(Int(wanted), had + old @bowl))
  claim every other in 0..cell_count { other == cell or @moisture[other] == (old @moisture)[other] }

  // Water is neither made nor spilled, and none goes back into the bowl.
  claim @bowl + @moisture.sum(drops) == old @bowl + (old @moisture).sum(drops)
  claim @bowl <= old @bowl

  held = drops(@moisture[cell])
  poured = min(Int(wanted) - held, @bowl)
  if poured <= 0 { return }
  @moisture[cell] = i32(held + poured)
  @bowl -= poured
}
