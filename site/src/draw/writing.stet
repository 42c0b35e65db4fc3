// The wedges that the boy has pressed.
import gpu
import graphics { RenderPass }
import shading { Quad, direction, noise, rgba }
import ../rules/animal { grains_per_cell }
import ../rules/tablet { Mark }
import ../slab
import ../wedge { Wedge }

// Where wedges cross, the deeper one wins. Red is far below any height, so that it's left alone.
pub fn carve(edit pass: RenderPass, marks: [Mark]) {
  if marks.is_empty() { return }
  pass.draw_quads(
    gpu.Buffer.of(marks.map(shape_of)),
    :max,
    shape => Quad.stroke(shape.head, shape.tail, shape.width * 0.55),
    (pixel, shape) => {
      at = pixel.position_2d()
      rgba(-100, shape.depth(at) * 1.15 + noise(at * 1.2) * 0.1, 0, 0)
    },
  )
}

fn shape_of(mark: Mark) -> Wedge {
  head = slab.vector_of(mark.place)
  span = direction(slab.angle_of(mark.heading)) * (F32(mark.length) / grains_per_cell)
  Wedge { head, tail: head + span, width: F32(mark.width) / grains_per_cell }
}
