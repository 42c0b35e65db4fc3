// The bowl of water in the window's corner, and the ripple around the viewer's finger.
import gpu
import graphics { RenderPass }
import shading { Camera2d, Quad, Rgb, Rgba, Vec2, black, noise, rgb, smoothstep, srgb, vec2 }
import ../finger
import ./light { Sun }

// In CSS pixels.
const radius = 44.0

const pottery = srgb(0xa86a48)
const reflected_sky = srgb(0x5d93a8)

// `level` runs from 0 when it's empty to 1 when it's full.
pub data Bowl { level: F32, is_stirred: Bool, time: F32 }

pub fn Bowl.draw(self, edit pass: RenderPass, window: Vec2, sun: Sun) {
  center = vec2(radius + 12, window.y - radius - 8)
  pass.camera = Camera2d { top_left: Vec2.zero(), size: window }
  pass.draw_quads(
    gpu.Buffer.of([self]),
    :premultiplied,
    _ => Quad.square(center, radius * 1.7),
    (pixel, bowl) => bowl.color((pixel.position_2d() - center) / radius, sun),
  )
}

// The bowl's rim is 1 from its middle.
fn Bowl.color(self, at: Vec2, sun: Sun) -> Rgba {
  distance = at.length()
  steepness =
    distance * distance * 0.9 - smoothstep(0.84, 1, distance) * 2 + (distance * 50).sin() * 0.05
  exposure =
    max(smoothstep(0.98, 0.84, (at + sun.toward * 0.4).length()), smoothstep(0.84, 0.88, distance))
  dry = pottery * sun.light(at.normalize_or_zero() * steepness, exposure)
  shore = @level.sqrt() * 0.78
  color = dry.mix(@water(at, sun, exposure), smoothstep(shore, shore - 0.03, distance))

  coverage = smoothstep(1, 0.975, distance)
  shadow = smoothstep(1.2, 0.85, (at + sun.toward * 0.35).length()) * 0.7
  black.with_alpha(shadow).mix(color.opaque(), coverage)
}

fn Bowl.water(self, at: Vec2, sun: Sun, exposure: F32) -> Rgb {
  swell: F32 = if @is_stirred { 0.3 } else { 0.06 }
  ripple = (at.length() * 24 - @time * 5 + noise(at * 3 + @time) * 3).sin() * swell
  reflected_sky * (0.35 + exposure * 0.45 + ripple * 0.5) + sun.glint(at * (ripple + 0.6))
}

pub fn draw_ripple(edit pass: RenderPass, fingertip: Vec2, time: F32) {
  pass.draw_quads(
    gpu.Buffer.of([fingertip]),
    :add,
    center => Quad.square(center, finger.radius),
    (pixel, center) => {
      distance = (pixel.position_2d() - center).length() / finger.radius
      rings = smoothstep(0.4, 1, (distance * 16 - time * 7).sin()) * smoothstep(1, 0.6, distance)
      rgb(0.5, 0.7, 0.8).with_alpha(rings * 0.22)
    },
  )
}
