// Colors and lights the clay, and the reed mat that it lies on.
import graphics { Texture }
import shading {
  Camera2d, Rgb, Vec2, floor, fract, modulo, noise, rgb, saturate, smoothstep, srgb, vec2, white,
}
import ../slab
import ./dampness { Wetness }
import ./fire { Fire }
import ./light { Sun }
import ./relief

const sodden = srgb(0x3f281e)
const tacky = srgb(0x7b4d31)
const just_dry = srgb(0xb68c62)
const baked = srgb(0xd2b28c)
const smear = rgb(0.86, 0.7, 0.6)
const straw = srgb(0x4c3d27)

// A picture of the relief, as `camera` sees it. Red is the clay's height, green is the depth of any
// wedge that's pressed into it, blue is a crack, and alpha is a finger's furrow.
pub data Surface { picture: Texture, camera: Camera2d, pixel: F32 }

pub fn clay_color(wetness: Wetness) -> Rgb {
  damp = sodden.mix(tacky, (max(wetness.seconds_left, 0) / -22).exp() * 0.85 + 0.15)
  dry = just_dry.mix(baked, smoothstep(0, 16, wetness.seconds_dry))
  dry.mix(damp, wetness.damp_share)
}

fn Surface.uv(self, at: Vec2) -> Vec2 { (at - @camera.top_left) / @camera.size }

fn Surface.height(self, at: Vec2) -> F32 {
  texel = @picture.sample(@uv(at))
  texel.r - texel.g
}

fn Surface.slope(self, at: Vec2) -> Vec2 {
  (across, down) = (vec2(@pixel * 0.6, 0), vec2(0, @pixel * 0.6))
  vec2(@climb(at - across, at + across), @climb(at - down, at + down)) / (@pixel * 1.2)
}

fn Surface.climb(self, from: Vec2, to: Vec2) -> F32 {
  @height(to) + relief.shoulder(to) - @height(from) - relief.shoulder(from)
}

// How much of the sun gets past the clay that lies toward it.
fn Surface.exposure(self, at: Vec2, sun: Sun) -> F32 {
  here = @height(at)
  var blocked: F32 = 0
  for k in 1..=6 {
    distance = F32(k * k) * 0.06 + 0.1
    blocked = max(blocked, (@height(at + sun.toward * distance) - here) / distance)
  }

  smoothstep(sun.rise * 1.25, sun.rise * 0.75, blocked)
}

pub fn Surface.color(self, at: Vec2, wetness: Wetness, sun: Sun, fire: Fire) -> Rgb {
  coverage = smoothstep(-@pixel, @pixel, slab.inset(at))
  if coverage == 0 { return mat(at, sun) }

  texel = @picture.sample(@uv(at))
  (slope, exposure) = (@slope(at), @exposure(at, sun))
  mottle = rgb(0.9, 0.9, 0.92).mix(rgb(1.08, 1.02, 0.96), noise(at * vec2(0.035, 0.07)))
  hollow = white.mix(smear, texel.a) * (1 - saturate(texel.g * 0.3)) * (1 - texel.b * 0.8)
  lit = fire.color(clay_color(wetness)) * mottle * sun.light(slope, exposure) * hollow
    + sun.glint(slope) * (exposure * smoothstep(0, 20, wetness.seconds_left))
  heated = fire.shine(lit, at, 1 - wetness.damp_share, texel.g * 0.5 + texel.b)
  (straw * 0.05).mix(heated, coverage)
}

// Strips of reed in a twill, each passing over two and under two.
fn mat(at: Vec2, sun: Sun) -> Rgb {
  woven = at.rotate(vec2(0.16, 0.13))
  turn = modulo(floor(woven.x) + floor(woven.y), 4)
  strip = if turn < 2 { woven } else { vec2(woven.y, woven.x) }
  (along, across) = ((fract(strip.x) + modulo(turn, 2)) / 2, fract(strip.y))
  bulge = max(along * (1 - along) * across * (1 - across) * 16, 0).pow(0.35)
  fibers = 0.6 + noise(strip * vec2(0.6, 11)) * 0.4 + noise(vec2(floor(strip.y) * 7, 0)) * 0.4

  shadow = smoothstep(-4, 2, slab.inset(at + sun.toward * 10))
  crevice = smoothstep(2, -5, slab.inset(at))
  straw * sun.light(Vec2.zero(), 1 - shadow) * (bulge * fibers * crevice * 0.6)
}
