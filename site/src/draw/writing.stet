// The wedges that the boy has pressed.
import gpu
import graphics { RenderPass }
import shading { Quad, noise, rgba }
import ../rules/tablet { Mark }
import ../wedge { Wedge }

// Where wedges cross, the deeper one wins. Red is far below any height, so that it's left alone.
pub fn carve(edit pass: RenderPass, marks: [Mark]) {
  if marks.is_empty() { return }
  pass.draw_quads(
    gpu.Buffer.of(marks.map(Wedge.of)),
    :max,
    shape => Quad.stroke(shape.head, shape.tail, shape.width * 0.55),
    (pixel, shape) => {
      at = pixel.position_2d()
      rgba(-100, shape.depth(at) * 1.15 + noise(at * 1.2) * 0.1, 0, 0)
    },
  )
}
