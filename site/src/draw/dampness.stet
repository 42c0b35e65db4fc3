// The clay's moisture as it's drawn. The rules' moisture jumps at the edge of a finger's water, so
// blending that would show the shapes of the cells.
import gpu
import shading { Vec2, smoothstep, vec2 }
import ../ground
import ../rules/clay { Cell, Moisture, cell_count, columns, driest, rows, ticks_per_second }

// A guess at a cell from its neighbors can be out by about this many ticks.
const leeway = 4 * ticks_per_second

// Clay stops paling well before this, and counting any more would let it swamp a blur.
const long_baked = 32 * ticks_per_second

// Clay changes its look within this many seconds of turning dry, since that's when animals stop.
const fade = 0.6

// A finger's water falls away by less than this many seconds in half a cell.
const steepest = 20.0

// The step from a cell to one that touches it.
type Unit = i32 where -1 <= it <= 1
type Way { x: Unit, y: Unit }

// `shore` is the moisture, with the jump taken out, and `baking` is a blur of the seconds for which
// each cell has been dry.
pub type Dampness { shore: gpu.Buffer<Moisture>, baking: gpu.Buffer<F32> }
  where shore.size == cell_count and baking.size == cell_count

// The clay in one pixel, of which `damp_share` is damp.
pub data Wetness { damp_share: F32, seconds_left: F32, seconds_dry: F32 }

pub fn Dampness.new(moisture: gpu.Buffer<Moisture>) -> Dampness {
  require moisture.size == cell_count

  var shore = gpu.Buffer.filled(cell_count, Moisture(0))
  var baking = gpu.Buffer.filled(cell_count, F32(0))
  shore.each((cell, edit ticks) => { ticks = without_jump(moisture.items(), cell) })
  baking.each((cell, edit seconds) => { seconds = baking_around(moisture.items(), cell) })
  Dampness { shore, baking }
}

// A dry cell beside water carries on the water's curve, however long it has baked. Blending the two
// then finds just where between them the water ends.
fn without_jump(moisture: [Moisture], cell: Cell) -> Moisture {
  require moisture.size == cell_count
  claim (result > 0) == (moisture[cell] > 0)

  own = moisture[cell]
  if own > 0 { return own }
  guess = best_guess(moisture, cell, Way { x: 1, y: 0 })
    else best_guess(moisture, cell, Way { x: 1, y: 1 })
    else own
  if own - leeway < guess < own + leeway { own } else { guess.clamp(driest, 0) }
}

// Looks along `first_way` and its three right angles. Where two patches meet, the wettest guess is
// the one that takes no bite out of either.
fn best_guess(moisture: [Moisture], cell: Cell, first_way: Way) -> i32? {
  require moisture.size == cell_count

  var best: i32? = none, way = first_way
  for _ in 0..4 {
    if guess_from(moisture, cell, way) is some(guess) { best = max(best else guess, guess) }
    way = Way { x: -way.y, y: way.x }
  }

  best
}

// Follows the curve of the damp cells along `way` back to this one, if there are enough of them.
fn guess_from(moisture: [Moisture], cell: Cell, way: Way) -> i32? {
  require moisture.size == cell_count

  first = moisture[beside(cell, way, 1)]
  if first <= 0 { return none }
  second = moisture[beside(cell, way, 2)]
  third = moisture[beside(cell, way, 3)]
  fourth = moisture[beside(cell, way, 4)]
  if second <= 0 or third <= 0 { return none }

  // A finger's water is a dome that bends more and more toward its edge. Any other shape may have
  // a crease between two patches in it, which mustn't be followed.
  (outer_bend, inner_bend) = (2 * second - first - third, 2 * third - second - fourth)
  is_dome = fourth > 0 and outer_bend > inner_bend > 0
  2 * first - second - (if is_dome { 2 * outer_bend - inner_bend } else { max(outer_bend, 0) })
}

fn baking_around(moisture: [Moisture], cell: Cell) -> F32 {
  require moisture.size == cell_count

  var ticks: F32 = 0
  for k in 0..9 {
    neighbor = beside(cell, Way { x: i32(k % 3) - 1, y: i32(k / 3) - 1 }, 1)
    ticks += F32((-moisture[neighbor]).clamp(0, long_baked))
  }

  ticks / 9 / ticks_per_second
}

// It stops at the grid's edge.
fn beside(cell: Cell, way: Way, steps: u8) -> Cell {
  (cell / columns + way.y * steps).clamp(0, rows - 1) * columns
    + (cell % columns + way.x * steps).clamp(0, columns - 1)
}

pub fn Dampness.share(self, at: Vec2) -> F32 {
  smoothstep(-fade, fade, ground.seconds_left(@shore, at))
}

fn Dampness.seconds_dry(self, at: Vec2) -> F32 {
  var seconds: F32 = 0
  for (cell, weight) in ground.corners(at) { seconds += @baking.items()[cell] * weight }
  seconds
}

pub fn Dampness.in_pixel(self, at: Vec2, pixel: F32) -> Wetness {
  seconds_left = ground.seconds_left(@shore, at)
  is_at_edge = seconds_left.abs() < fade + steepest * pixel
  Wetness {
    damp_share: if is_at_edge {
      @mean_share(at, pixel)
    } else {
      smoothstep(-fade, fade, seconds_left)
    },
    seconds_left,
    seconds_dry: @seconds_dry(at),
  }
}

// The water's edge can be finer than a pixel, so this looks at four places in one.
fn Dampness.mean_share(self, at: Vec2, pixel: F32) -> F32 {
  var sum: F32 = 0, offset = vec2(0.125, 0.375) * pixel
  for _ in 0..4 {
    sum += @share(at + offset)
    offset = offset.perpendicular()
  }

  sum / 4
}
