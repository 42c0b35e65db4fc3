// The mark that the corner of a reed leaves. Signs, numerals and animals are all made of these.
import shading { Vec2, direction, mix, saturate, vec2 }
import ./rules/animal { grains_per_cell }
import ./rules/tablet { Mark }
import ./slab

// It's `width` across at its head, and tapers to a point at its tail.
pub data Wedge { head: Vec2, tail: Vec2, width: F32 }

pub fn Wedge.new(head_x: F32, head_y: F32, tail_x: F32, tail_y: F32, width: F32) -> Wedge {
  Wedge { head: vec2(head_x, head_y), tail: vec2(tail_x, tail_y), width }
}

pub fn Wedge.of(mark: Mark) -> Wedge {
  head = slab.vector_of(mark.place)
  span = direction(slab.angle_of(mark.heading)) * (F32(mark.length) / grains_per_cell)
  Wedge { head, tail: head + span, width: F32(mark.width) / grains_per_cell }
}

// How deep the wedge is at a place. It's a pit with three facets, and this is negative outside it.
pub fn Wedge.depth(self, at: Vec2) -> F32 {
  length = (@tail - @head).length()
  axis = (@tail - @head) / length
  (along, aside) = ((at - @head).dot(axis), (at - @head).cross(axis).abs())

  // A long wedge narrows quickly to a thin tail, and a stubby one has straight sides.
  remaining = min(1 - along / length, 1)
  taper = mix(remaining, remaining.powi(5), saturate(length / @width - 1.8) * 0.62)
  from_side = @width / 2 * taper - aside
  from_back = along - max(@width / 2 - aside, 0) * 0.3
  min(from_side, from_back)
}
