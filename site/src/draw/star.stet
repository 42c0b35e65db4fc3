// The teacher's mark: history's first gold star, on a dab of lapis.
import gpu
import graphics { RenderPass }
import math { tau }
import shading { Quad, Rgba, Vec2, direction, noise, saturate, smoothstep, srgb, vec2 }
import ../wedge { Wedge }
import ./light { Sun }

pub const center = vec2(234, 21)

// The star is measured in units of its own, and each is `scale` cells.
const radius = 14.0
const scale = 0.75

// Its last ray is finished by this many seconds.
pub const whole = 2.5

const lapis = srgb(0x2c4272)
const gold = srgb(0xffc63a)

// He began it `seconds` ago, and adds one ray after another.
pub fn draw(edit pass: RenderPass, seconds: F32, sun: Sun, pixel_size: F32) {
  pass.draw_quads(
    gpu.Buffer.of([seconds]),
    :alpha,
    _ => Quad.square(center, (radius + 1) * scale),
    (pixel, elapsed) => color(
      (pixel.position_2d() - center) / scale,
      elapsed,
      sun,
      pixel_size / scale,
    ),
  )
}

fn color(at: Vec2, seconds: F32, sun: Sun, pixel_size: F32) -> Rgba {
  brushing = noise(at.normalize_or_zero() * 1.5 + at.length() * 1.4)
  edge = radius * smoothstep(0, 0.6, seconds) - noise(at * 0.35) * 1.4
  dab = lapis * sun.light(at.normalize_or_zero() * ((brushing - 0.5) * 0.4), 1)

  here = thickness(at, seconds)
  slope = (
    vec2(thickness(at + vec2(0.05, 0), seconds), thickness(at + vec2(0, 0.05), seconds)) - here
  ) * 7
  leaf = gold * sun.light(slope, 1) + sun.glint(slope) * 3
  dab.mix(leaf, smoothstep(-pixel_size, pixel_size, here)).with_alpha(
    smoothstep(edge, edge - 0.4, at.length())
      * max(0.8 + brushing * 0.2, saturate(here / pixel_size))
  )
}

fn thickness(at: Vec2, seconds: F32) -> F32 {
  var thickest: F32 = -9
  for k in 0..8 {
    way = direction(F32(k) * (tau / 8) + 0.2)
    ray = Wedge { head: way * 1.2, tail: way * (12 - F32(k % 2) * 2), width: 5.4 }
    thickest = max(thickest, ray.depth(at) - 3 * saturate(F32(k) + 3 - seconds * 4))
  }

  thickest
}
