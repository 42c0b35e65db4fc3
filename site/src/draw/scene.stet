// Draws a frame: first the clay's relief, then everything in the sun's light, and last the
// exposure.
import browser
import graphics { Frame, RenderPass }
import shading { Camera2d, Rgb, Vec2, black, rgb, transparent, white }
import ../ground
import ../lesson { Lesson }
import ./atlas { Atlas }
import ./creatures
import ./light { Sun }
import ./relief
import ./surface { Surface }
import ./writing

const sun_bearing = 3.65

pub fn draw(
  canvas: HTMLCanvasElement,
  lesson: Lesson,
  camera: Camera2d,
  figures: Atlas,
  ahead: F32,
) {
  var frame = Frame.new(canvas)
  (width, height) = (frame.width, frame.height)
  pixel_size = camera.size.y / F32(height)
  sun = Sun.at(sun_bearing)

  carved = frame.render_to_texture(width, height, transparent, (edit pass) => {
    pass.camera = camera
    carve(edit pass, lesson, pixel_size)
  })

  // Imprints get a layer of their own, so that where they overlap, the later one covers the
  // earlier.
  seen = creatures.View { figures, sun, pixel: pixel_size, ahead }
  imprints = frame.render_to_texture(width, height, white.opaque(), (edit pass) => {
    pass.camera = camera
    creatures.draw(edit pass, lesson.tablet.herd, :set, seen)
  })

  lit = frame.render_to_texture(width, height, transparent, (edit pass) => {
    pass.camera = camera
    clay = Surface { picture: carved, camera, pixel: pixel_size }
    pass.fill(pixel => {
      at = pixel.position_2d()
      bare = clay.color(at, ground.seconds_left(lesson.tablet.ground, at), sun)
      bare * imprints.load(pixel.column(), pixel.row()).rgb()
    })

    creatures.draw(edit pass, lesson.tablet.herd, :moving, seen)
  })

  frame.render_to_screen(black, (edit pass) => {
    pass.fill(pixel => expose(pixel.sample(lit, pixel.uv).rgb(), pixel.uv))
  })
}

fn carve(edit pass: RenderPass, lesson: Lesson, pixel_size: F32) {
  pass.fill(pixel => {
    at = pixel.position_2d()
    crack =
      relief.crack(lesson.slab, at, -ground.seconds_left(lesson.tablet.ground, at), pixel_size)
    height = relief.height(lesson.slab, at, pixel_size) + relief.furrow(lesson.terrain, at)
    rgb(height - crack * 0.15, 0, crack)
  })

  writing.carve(edit pass, lesson.tablet.marks)
}

// The picture is brightest on the sun's side, and its highlights fade gently to white.
fn expose(color: Rgb, uv: Vec2) -> Rgb {
  falloff =
    rgb(1.65, 1.56, 1.42).mix(rgb(1.15, 1.08, 1.1), uv.x) * (1 - (uv - 0.5).length_squared() * 0.5)
  (color * falloff).map(amount => max(1 - (-amount * 1.25).exp(), 0).pow(1.2))
}
