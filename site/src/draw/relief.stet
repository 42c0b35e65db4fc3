// The shape of the clay's surface. Heights and depths are in cells.
import shading { Vec2, floor, mix, noise, random, smoothstep, vec2 }
import ../finger
import ../ground
import ../slab { Slab }
import ../terrain { Terrain }

// The lumps, the grit, the ruled lines and the thumbprints. `pixel` is a pixel's width, and detail
// that's finer than that is left out, since it would only shimmer.
pub fn height(shape: Slab, at: Vec2, pixel: F32) -> F32 {
  lumps = (noise(at * 0.09 + shape.grain) - 0.5) * 0.55 + noise(at.rotate(vec2(0.4, 0.25))) * 0.06
  grit = noise(at.rotate(vec2(1.5, 1.3))) * 0.02
    + noise(at.rotate(vec2(2, 6))) * 0.007 * smoothstep(0.12, 0.05, pixel)

  print = shape.nearest_thumbprint(at).locate(at)
  pressed = smoothstep(1.08, 0.88, print.length())
  from_rule = (at.y - slab.rule_y(slab.nearest_rule(at.y), at.x)).abs()
  groove = smoothstep(0.6, 0, from_rule) * 0.26 * smoothstep(2, 7, slab.inset(at))
  lumps + grit + mix(-groove, whorl(print, at) - 0.4, pressed)
}

// The ridges of a thumb wind out from its middle, and wander enough to fork here and there.
fn whorl(print: Vec2, at: Vec2) -> F32 {
  winding = print.length() * 52 + print.y.atan2(print.x) + noise(at * 0.2) * 6
  winding.sin() * 0.075 + (min(print.length_squared(), 1) - 1) * 0.7
}

// How far into a finger's furrow a place is, from 0 to 1. The ridges of the skin comb it.
pub fn furrow(underfoot: Terrain, at: Vec2) -> F32 {
  var aside: F32 = 0
  for (cell, weight) in ground.corners(at) { aside += underfoot.at(cell).from_furrow * weight }
  smoothstep(finger.radius - 0.6, finger.radius * 0.4, aside) * (0.94 + (aside * 5).cos() * 0.06)
}

// How far into a crack a place is, from 0 to 1. Cracks run and widen as the clay bakes, and close
// when it's wetted.
pub fn crack(shape: Slab, at: Vec2, seconds_dry: F32, pixel: F32) -> F32 {
  opening = smoothstep(2, 60, seconds_dry) * 0.8
    - noise(at * 0.045 - shape.grain)
    + smoothstep(16, 0, slab.inset(at)) * smoothstep(2, 30, seconds_dry) * 0.3
  if opening <= 0 { return 0 }
  jagged = at + vec2(noise(at * 0.22), noise(at * 0.22 + 40)) * 3 + noise(at * 1.1) * 0.55
  width = opening * 0.4
  smoothstep(width + pixel, width - pixel, from_seam(jagged / 27 + shape.grain) * 27)
    * min(width / pixel, 1)
}

// The plane is split into plates around scattered points. This is about how far a place is from the
// seam between two of them.
fn from_seam(at: Vec2) -> F32 {
  var nearest = vec2(9, 0), second = vec2(9, 0)
  for k in 0..9 {
    square = at.map(floor) + vec2(F32(k % 3) - 1, F32(k / 3) - 1)
    seed = (square.x * 2 + square.y * 402).to_int_clamped(-100_000, 100_000)
    to_point = square + vec2(random(seed), random(seed + 1)) * 0.9 - at
    if to_point.length_squared() < nearest.length_squared() {
      (nearest, second) = (to_point, nearest)
    } else if to_point.length_squared() < second.length_squared() {
      second = to_point
    }
  }

  ((nearest + second) / 2).dot((second - nearest).normalize_or_zero())
}

// The slab's face falls away to its rim.
pub fn shoulder(at: Vec2) -> F32 { -5 * (max(slab.inset(at), -1) / -2.8).exp() }
