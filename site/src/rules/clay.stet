// The water in the clay and in the bowl. The tablet is a grid of cells, and one drop keeps one cell
// damp for one tick.

pub const ticks_per_second = 30

pub const columns = 256
pub const rows = 144
pub const cell_count = columns * rows

pub const full_bowl = 10_000_000
pub const wettest = 600 * ticks_per_second
pub const driest = -120 * ticks_per_second

// Cells are numbered in rows from the top left.
pub type Cell = Int where 0 <= it < cell_count

// Above zero, this is how many drops a cell holds. Below zero, it counts the ticks for which the
// cell has baked, which is what opens the cracks.
pub type Moisture = i32 where driest <= it <= wettest

// How many ticks of sun one tick is worth. It's 1 everywhere but in the kiln.
pub type Heat = i32 where 1 <= it <= wettest

pub type Clay { pub readonly moisture: List<Moisture>, pub readonly bowl: Size }
  where moisture.size == cell_count
  claim @bowl <= full_bowl
  // The bowl never refills.
  claim every method { @bowl <= old @bowl }

pub fn Clay.new(moisture_of: fn(Cell) -> Moisture) -> Clay {
  claim result.bowl == full_bowl

  Clay { moisture: List.filled_by(cell_count, cell => moisture_of(cell)), bowl: full_bowl }
}

pub spec fn Clay.water(self) -> Int { @bowl + @moisture.sum(drops) }

pub fn drops(moisture: Moisture) -> Int {
  claim result == (if moisture > 0 { Int(moisture) } else { 0 })

  max(Int(moisture), 0)
}

// It rounds up, so that only an empty bowl shows as 0.
pub fn percent_left(bowl: Size) -> Int { (bowl * 100).ceil_div(full_bowl) }

pub fn Clay.is_damp(self, cell: Cell) -> Bool {
  claim result == (drops(@moisture[cell]) > 0)

  @moisture[cell] > 0
}

pub fn Clay.is_all_dry(self) -> Bool {
  claim result == every cell in 0..cell_count { drops(@moisture[cell]) == 0 }

  @moisture.all(moisture => moisture <= 0)
}

pub fn Clay.bake(edit self, heat: Heat = 1) {
  claim is_baked(old self, self, heat)

  for edit moisture in @moisture { moisture = max(moisture - heat, driest) }
}

// Every cell loses the same, so none dries before a drier one. At a heat of 1, that's one drop from
// each cell that has any, and the others bake a little more.
pub spec fn is_baked(before: Clay, after: Clay, heat: Heat) -> Bool {
  after.bowl == before.bowl and every cell in 0..cell_count {
    after.moisture[cell] == max(before.moisture[cell] - heat, driest)
  }
}

// Whatever was poured meanwhile, the only water that's gone is a drop from each cell that was damp
// in the sun. Those are the cells that haven't begun to bake.
pub spec fn loses_only_to_the_sun(before: Clay, after: Clay) -> Bool {
  after.water() == before.water() - after.moisture.count(moisture => moisture >= 0)
    and every cell in 0..cell_count { after.moisture[cell] >= before.moisture[cell] - 1 }
}

pub fn Clay.wet(edit self, cell: Cell, wanted: Moisture) {
  claim is_topped_up(old self, self, cell, wanted)
  claim is_only_wetted(old self, self)

  held = drops(@moisture[cell])
  poured = min(Int(wanted) - held, @bowl)
  if poured <= 0 { return }
  @moisture[cell] = i32(held + poured)
  @bowl -= poured
}

// One cell comes up to `wanted` drops, or as near to that as the bowl allows, and no other changes.
pub spec fn is_topped_up(before: Clay, after: Clay, cell: Cell, wanted: Moisture) -> Bool {
  had = drops(before.moisture[cell])
  drops(after.moisture[cell]) == max(had, min(Int(wanted), had + before.bowl))
    and every other in 0..cell_count {
      other == cell or after.moisture[other] == before.moisture[other]
    }
}

// Empties the bowl over all the cells at once, in proportion to their `portions`.
pub fn Clay.pour(edit self, portions: [u8]) {
  require portions.size == cell_count and total(portions) > 0 and @bowl > 0
  claim is_shared_out(old self, self, portions)
  claim is_only_wetted(old self, self)

  @share_out(portions)
  @scatter(portions)
}

// Gives each cell its share, rounded down. That leaves at most one odd drop for each in the bowl.
fn Clay.share_out(edit self, portions: [u8]) {
  proved require portions.size == cell_count and total(portions) > 0 and @bowl > 0
  claim is_only_wetted(old self, self) and @bowl <= takers(portions)
  claim every cell in 0..cell_count {
    gain(old self, self, cell) == old @bowl * portions[cell] / total(portions)
      and (portions[cell] > 0 or @moisture[cell] == (old @moisture)[cell])
      and (portions[cell] == 0 or @moisture[cell] >= 0)
  }

  (poured, whole) = (@bowl, total(portions))
  for cell, portion in portions {
    invariant is_only_wetted(old self, self)
    invariant every other in 0..cell_count {
      gain(old self, self, other)
          == (if other < cell { poured * portions[other] / whole } else { 0 })
        and (portions[other] > 0 or @moisture[other] == (old @moisture)[other])
        and (portions[other] == 0 or other >= cell or @moisture[other] >= 0)
    }

    // The bowl has the shares that are to come, and at most one odd drop from each so far.
    invariant 0
      <= @bowl * whole - poured * total(portions[cell..])
      <= whole * takers(portions[..cell])

    if portion == 0 { continue }
    @close_cracks(cell)
    @add(cell, poured * portion / whole)
  }
}

// Scatters the odd drops, one to a cell. Each cell's chance is the drops that are left over the
// cells that are left, so they last to the end and no further.
fn Clay.scatter(edit self, portions: [u8]) {
  proved require portions.size == cell_count and @bowl <= takers(portions)
  claim is_only_wetted(old self, self) and @bowl == 0
  claim every cell in 0..cell_count {
    gain(old self, self, cell) <= 1
      and (portions[cell] > 0 or @moisture[cell] == (old @moisture)[cell])
  }

  var cells_left = takers(portions)
  for cell, portion in portions {
    invariant every other in 0..cell_count {
      gain(old self, self, other) <= (if other < cell { 1 } else { 0 })
        and (portions[other] > 0 or @moisture[other] == (old @moisture)[other])
    }

    invariant @bowl <= cells_left == takers(portions[cell..])

    if portion == 0 { continue }
    if lot(cell, cells_left) < @bowl { @add(cell, 1) }
    cells_left -= 1
  }
}

// A number below `count`. The steps across and down are those of Roberts's R2 sequence, so that any
// patch of cells has an even spread of high and low ones.
fn lot(cell: Cell, count: Size) -> Int {
  claim if count > 0 { 0 <= result < count }

  (cell % columns * 49_471 + cell / columns * 37_345) % 65_536 * count / 65_536
}

fn total(portions: [u8]) -> Int { portions.sum(portion => Int(portion)) }

// How many cells have a portion.
fn takers(portions: [u8]) -> Size { portions.count(portion => portion > 0) }

// The cell is as if it had only just dried, unless it's damp. This takes no water.
fn Clay.close_cracks(edit self, cell: Cell) {
  claim is_only_wetted(old self, self) and @bowl == old @bowl
  claim @moisture[cell] == max((old @moisture)[cell], 0)
  claim every other in 0..cell_count { other == cell or @moisture[other] == (old @moisture)[other] }

  @moisture[cell] = max(@moisture[cell], 0)
}

// No lesson's clay is anywhere near too wet to hold a share of the bowl.
fn Clay.add(edit self, cell: Cell, more: Size) {
  claim is_only_wetted(old self, self)
  claim gain(old self, self, cell) == old @bowl - @bowl == min(more, old @bowl)
  claim every other in 0..cell_count { other == cell or @moisture[other] == (old @moisture)[other] }

  @wet(cell, i32(drops(@moisture[cell]) + more))
}

spec fn gain(before: Clay, after: Clay, cell: Cell) -> Int {
  drops(after.moisture[cell]) - drops(before.moisture[cell])
}

// The bowl is empty, and each cell has its share of it on top of what it held, to within a drop.
// One that has no portion is just as it was. Every other has stopped baking, even if its share is
// less than a drop, or the picture would show which had got one.
pub spec fn is_shared_out(before: Clay, after: Clay, portions: [u8]) -> Bool {
  after.bowl == 0
    and portions.size == cell_count
    and total(portions) > 0
    and every cell in 0..cell_count {
      share = before.bowl * portions[cell] / total(portions)
      share <= gain(before, after, cell) <= share + 1
        and (portions[cell] > 0 or after.moisture[cell] == before.moisture[cell])
        and (portions[cell] == 0 or after.moisture[cell] >= 0)
    }
}

// Water is neither made nor spilled, none goes back into the bowl, and no cell is left drier.
pub spec fn is_only_wetted(before: Clay, after: Clay) -> Bool {
  after.water() == before.water()
    and after.bowl <= before.bowl
    and every cell in 0..cell_count { after.moisture[cell] >= before.moisture[cell] }
}
