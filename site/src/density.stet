// How thick the herds are over a wider stretch of clay than an animal can touch. This is what keeps
// the species in streams of their own, and stops them all from piling onto one spot.
import gpu
import shading { Vec2, vec2 }
import ./rules/animal { Species }
import ./rules/clay
import ./rules/herd { Herd }
import ./slab

// The tablet is split into square districts that are this many cells wide.
const span = 4
const columns = clay.columns / span
const rows = clay.rows / span
const kinds = Species.all.size

// How many of each species are in each district.
pub type Density { heads: gpu.Buffer<u32> } where heads.size == columns * rows * kinds

// `to_room` points out of a crush, and `to_kin` away from other species and toward an animal's own.
pub data Outlook { to_room: Vec2 = Vec2.zero(), to_kin: Vec2 = Vec2.zero() }

pub fn Density.new() -> Density {
  Density { heads: gpu.Buffer.filled(columns * rows * kinds, 0) }
}

fn slot(at: Vec2, species: Species) -> Size {
  district = (at.y / span).to_int_clamped(0, rows - 1) * columns
    + (at.x / span).to_int_clamped(0, columns - 1)
  district * kinds + Int(species)
}

pub fn Density.survey(edit self, all: Herd) {
  @heads.each((_, edit count) => { count = 0 })
  @heads.scatter(
    all.count,
    (a, b) => a +% b,
    index => {
      creature = all.animals.items()[index]
      (slot(slab.vector_of(creature.pose.place), creature.species), 1)
    },
  )
}

// An animal looks four ways, starting with `glance`. Vary that, or the districts' edges will show.
pub fn Density.outlook(self, at: Vec2, species: Species, glance: Vec2) -> Outlook {
  var outlook = Outlook {}, way = glance
  for _ in 0..4 {
    seen = at + way * (span * 0.8)
    var all: F32 = 0
    for other in Species.all { all += @per_cell(seen, other) }
    outlook.to_room -= way * max(all - 1.15, 0)
    outlook.to_kin += way * ((@per_cell(seen, species) * 1.3 - all) / (all + 0.2))
    way = way.perpendicular()
  }

  outlook
}

fn Density.per_cell(self, at: Vec2, species: Species) -> F32 {
  F32(@heads.items()[slot(at, species)]) / (span * span)
}
