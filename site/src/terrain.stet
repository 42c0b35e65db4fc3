// What has been done to the clay that an animal can feel underfoot.
import gpu
import shading { Vec2, saturate, smoothstep }
import ./rules/clay { cell_count }
import ./slab
import ./wedge { Wedge }

// `banks` point away from the boy's wedges, so that the herds part around his writing.
pub type Terrain { pub readonly banks: gpu.Buffer<Vec2> }

pub fn Terrain.new() -> Terrain {
  Terrain { banks: gpu.Buffer.filled(cell_count, Vec2.zero()) }
}

pub fn Terrain.dig(edit self, pit: Wedge) {
  span = pit.tail - pit.head
  @banks.each((cell, edit bank) => {
    from_head = slab.middle_of(cell) - pit.head
    along = saturate(from_head.dot(span) / span.length_squared())
    away = from_head - span * max(along, 0.15)
    edge = pit.width / 2 * (1 - along)
    bank += away.normalize_or_zero() * smoothstep(edge + 1.6, edge, away.length())
  })
}
