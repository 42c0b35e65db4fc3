// What has been done to the clay that an animal can feel underfoot.
import gpu
import shading { Vec2, saturate, smoothstep }
import ./finger { Stroke }
import ./rules/clay { Cell, Clay, cell_count }
import ./slab
import ./wedge { Wedge }

// An animal notices a finger's trail from this far away, and for this long.
const trail_reach = 9.0
const trail_seconds = 90.0

// `bank` points away from the boy's wedges, so that the herds part around his writing. `course`
// leads onto the finger's trail and along it. The finger passed `aside` cells away, at
// `touched_at`. `from_furrow` is the nearest that it has ever passed while the clay was soft, which
// doesn't jump where one trail gives way to another.
pub data Patch {
  bank: Vec2 = Vec2.zero(),
  course: Vec2 = Vec2.zero(),
  aside: F32 = trail_reach,
  touched_at: F32 = 0,
  from_furrow: F32 = trail_reach,
}

pub type Terrain { patches: gpu.Buffer<Patch> } where patches.size == cell_count

pub fn Terrain.new() -> Terrain { Terrain { patches: gpu.Buffer.filled(cell_count, Patch {}) } }

// Only the furrows outlast a firing.
pub fn Terrain.of(furrows: [F32]) -> Terrain {
  require furrows.size == cell_count

  stored = gpu.Buffer.of(furrows)
  var furrowed = Terrain()
  furrowed.patches.each((cell, edit patch) => { patch.from_furrow = stored.items()[cell] })
  furrowed
}

pub fn Terrain.at(self, cell: Cell) -> Patch { @patches.items()[cell] }

// Waits for the GPU, and returns each cell's `from_furrow`.
pub fn Terrain.read_furrows(self) -> List<F32> {
  patches = await @patches.read()
  patches.map(patch => patch.from_furrow)
}

// How strongly the trail draws an animal here, from 0 to 1.
pub fn Patch.lure(self, time: F32) -> F32 {
  smoothstep(trail_reach, finger.radius, @aside)
    * smoothstep(trail_seconds, trail_seconds * 0.7, time - @touched_at)
}

pub fn Terrain.dig(edit self, pit: Wedge) {
  span = pit.tail - pit.head
  @patches.each((cell, edit patch) => {
    from_head = slab.middle_of(cell) - pit.head
    along = saturate(from_head.dot(span) / span.length_squared())
    away = from_head - span * max(along, 0.15)
    edge = pit.width / 2 * (1 - along)
    patch.bank += away.normalize_or_zero() * smoothstep(edge + 1.6, edge, away.length())
  })
}

// A patch belongs to the nearest trail, unless another is drawn right over it, some time later or
// in another direction.
pub fn Terrain.lay_trail(edit self, stroke: Stroke, time: F32, under: Clay) {
  moisture = gpu.Buffer.of(under.moisture)
  onward = (stroke.to - stroke.from).normalize_or_zero()
  @patches.each((cell, edit patch) => {
    at = slab.middle_of(cell)
    inward = stroke.nearest(at) - at
    aside = inward.length()

    // The firmer the clay, the more it's marked as if it were at the finger's edge.
    kept_out = finger.radius * finger.firmness(moisture.items()[cell])
    patch.from_furrow = min(patch.from_furrow, max(aside, kept_out))

    is_outdated = time - patch.touched_at > 4 or patch.course.dot(onward) < 0.5
    if aside < patch.aside or (aside < finger.radius and is_outdated) {
      sideways = inward - onward * inward.dot(onward)
      patch.course = (onward + sideways * (aside * 0.05)).normalize_or_zero()
      (patch.aside, patch.touched_at) = (aside, time)
    }
  })
}
