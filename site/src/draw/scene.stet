// Draws a frame: the clay's relief and the imprints in it, then everything in the sun's light, and
// last the exposure.
import browser
import gpu
import graphics { Frame, RenderPass, Sampler, Texture }
import shading { Camera2d, Rgb, Vec2, black, rgb, rgba, smoothstep, transparent, vec2, vec3, white }
import ../ground
import ../kiln { firing_ticks }
import ../lesson { Lesson }
import ../rules/clay { Moisture, full_bowl }
import ../rules/herd { Herd }
import ../rules/tablet { Mark }
import ../slab { Slab }
import ../terrain { Terrain }
import ../viewpoint { Viewpoint }
import ./atlas { Atlas }
import ./bowl { Bowl }
import ./creatures { View }
import ./dampness { Dampness }
import ./exhibit { Exhibit }
import ./fire { Fire }
import ./light { Sun }
import ./reed
import ./relief
import ./star
import ./surface { Surface }
import ./writing

const sun_bearing = 3.65

// The frame falls `ahead` of the lesson's last tick, by less than a tick.
pub fn draw(
  canvas: HTMLCanvasElement,
  lesson: Lesson,
  seen: Viewpoint,
  figures: Atlas,
  ahead: F32,
) {
  proved require lesson.tablet.herd.is_accounted_for()

  // A blank tablet never gets a star.
  claim before star.draw(_, _, _, _) { lesson.tablet.written() > 0 }

  var frame = Frame.new(canvas)
  camera = seen.camera()
  lit = draw_tablet(
    edit frame,
    camera,
    View { figures, sun: sun_on(lesson), pixel: camera.size.y / F32(frame.height), ahead },
    lesson.slab,
    lesson.tablet.ground,
    lesson.terrain,
    lesson.tablet.marks,
    lesson.tablet.herd,
    Fire.after(lesson.kiln.ticks),
    (edit pass, view) => {
      creatures.draw(edit pass, lesson.tablet.herd, :moving, view)
      draw_people(edit pass, lesson, view)
      shade_panel(edit pass, seen)
      draw_water(edit pass, lesson, seen.window, view.sun)
    },
  )

  frame.render_to_screen(black, (edit pass) => develop(edit pass, lit))
}

// A fired tablet by itself, with no panel or bowl.
pub fn draw_fired(canvas: HTMLCanvasElement, shown: Exhibit, camera: Camera2d, figures: Atlas) {
  var frame = Frame.new(canvas)
  lit = light_fired(edit frame, shown, camera, figures)
  frame.render_to_screen(black, (edit pass) => develop(edit pass, lit))
}

// The same picture, as a texture of the canvas's size. A canvas can't be relied on to give its own
// pixels back, since they may not have been drawn yet, or may have gone to the screen.
pub fn photograph(
  canvas: HTMLCanvasElement,
  shown: Exhibit,
  camera: Camera2d,
  figures: Atlas,
) -> Texture {
  var frame = Frame.new(canvas)
  lit = light_fired(edit frame, shown, camera, figures)
  photo = graphics.create_texture_by_drawing(
    frame.width,
    frame.height,
    transparent,
    (edit pass) => develop(edit pass, lit),
    format: :rgba8,
    sampler: Sampler { mipmaps: false },
  )

  frame.render_to_screen(black, (edit _) => {})
  photo
}

fn light_fired(edit frame: Frame, shown: Exhibit, camera: Camera2d, figures: Atlas) -> Texture {
  draw_tablet(
    edit frame,
    camera,
    View { figures, sun: Sun.at(sun_bearing), pixel: camera.size.y / F32(frame.height), ahead: 0 },
    shown.slab,
    shown.ground,
    shown.terrain,
    shown.marks,
    shown.herd,
    Fire.after(firing_ticks),
    (edit pass, view) => star.draw(edit pass, star.whole, view.sun, view.pixel),
  )
}

// Draws the clay and its imprints, under whatever `draw_rest` adds. The tablet comes in parts,
// because Stet 56 can't build shaders that read them from a record of borrows.
fn draw_tablet(
  edit frame: Frame,
  camera: Camera2d,
  view: View,
  shape: Slab,
  moisture: gpu.Buffer<Moisture>,
  underfoot: Terrain,
  marks: [Mark],
  animals: Herd,
  fire: Fire,
  draw_rest: fn(edit RenderPass, View),
) -> Texture {
  (width, height) = (frame.width, frame.height)
  damp = Dampness(moisture)

  carved = frame.render_to_texture(width, height, transparent, (edit pass) => {
    pass.camera = camera
    carve(edit pass, shape, moisture, underfoot, damp, view.pixel)
    writing.carve(edit pass, marks)
  })

  // Imprints get a layer of their own, so that a heap of them is no darker than one.
  imprints = frame.render_to_texture(width, height, white.opaque(), (edit pass) => {
    pass.camera = camera
    creatures.draw(edit pass, animals, :set, view)
  })

  frame.render_to_texture(width, height, transparent, (edit pass) => {
    pass.camera = camera
    draw_clay(edit pass, damp, carved, imprints, view, fire)
    draw_rest(edit pass, view)
  })
}

fn develop(edit pass: RenderPass, lit: Texture) {
  pass.fill(pixel => expose(pixel.sample(lit, pixel.uv).rgb(), pixel.uv))
}

// The teacher turns the tablet this way and that in the light.
fn sun_on(lesson: Lesson) -> Sun {
  seconds = lesson.teacher.seconds()
  Sun.at(
    sun_bearing
      + (seconds * 0.45).sin() * smoothstep(3, 10, seconds) * smoothstep(36, 26, seconds) * 0.8
  )
}

fn carve(
  edit pass: RenderPass,
  shape: Slab,
  moisture: gpu.Buffer<Moisture>,
  underfoot: Terrain,
  damp: Dampness,
  pixel_size: F32,
) {
  pass.fill_with_alpha(:replace, pixel => {
    at = pixel.position_2d()
    seconds_dry = -ground.seconds_left(moisture, at) * (1 - damp.share(at))
    crack = relief.crack(shape, at, seconds_dry, pixel_size)
    furrow = relief.furrow(underfoot, at)
    rgba(relief.height(shape, at, pixel_size) - furrow * 0.4 - crack * 0.15, 0, crack, furrow)
  })
}

fn draw_clay(
  edit pass: RenderPass,
  damp: Dampness,
  carved: Texture,
  imprints: Texture,
  view: View,
  fire: Fire,
) {
  face = Surface { picture: carved, camera: pass.camera, pixel: view.pixel }
  pass.fill(pixel => {
    at = pixel.position_2d()
    bare = face.color(at, damp.in_pixel(at, view.pixel), view.sun, fire)
    bare * fire.deepen(imprints.load(pixel.column(), pixel.row()).rgb())
  })
}

// When the teacher comes, his shadow crosses the tablet and the boy snatches his reed away.
fn draw_people(edit pass: RenderPass, lesson: Lesson, view: View) {
  reviewed = lesson.teacher.seconds()
  if reviewed < 2 {
    tip = lesson.boy.reed(if reviewed > 0 { 0 } else { view.ahead }) + vec3(10, 20, 20) * reviewed
    reed.draw(edit pass, tip, view.sun, view.pixel)
  }

  if 0 < reviewed < 7 {
    pass.fill_with_alpha(:alpha, pixel => {
      from_head = (pixel.position_2d() - vec2(reviewed * 72 - 120, 30)) * vec2(1, 0.6)
      black.with_alpha(smoothstep(105, 65, from_head.length()) * 0.7)
    })
  }

  if lesson.teacher.star_seconds() is some(seconds) {
    star.draw(edit pass, seconds, view.sun, view.pixel)
  }
}

// The panel's text has to be readable over pale clay.
fn shade_panel(edit pass: RenderPass, seen: Viewpoint) {
  pass.fill_with_alpha(:alpha, pixel => {
    from_bottom = (1 - pixel.uv.y) * seen.window.y
    black.with_alpha(smoothstep(seen.panel_height + 14, seen.panel_height - 18, from_bottom) * 0.94)
  })
}

fn draw_water(edit pass: RenderPass, lesson: Lesson, window: Vec2, sun: Sun) {
  (level, time) = (F32(lesson.tablet.clay.bowl) / full_bowl, lesson.seconds())
  if lesson.fingertip is some(at) and level > 0 { bowl.draw_ripple(edit pass, at, time) }
  Bowl { level, is_stirred: lesson.fingertip is not none, time }.draw(edit pass, window, sun)
}

// The picture is brightest on the sun's side, and its highlights fade gently to white.
fn expose(color: Rgb, uv: Vec2) -> Rgb {
  vignette = 1 - (uv - 0.5).length_squared() * 0.5
  brightness = rgb(1.7, 1.62, 1.48).mix(rgb(1.25, 1.18, 1.2), uv.x) * vignette
  (color * brightness).map(amount => max(1 - (-amount * 1.25).exp(), 0).pow(1.2))
}
