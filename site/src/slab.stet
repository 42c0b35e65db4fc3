// The slab of clay as the boy shaped it: its outline, its ruled lines, his thumbprints, and the
// thick places that dry last. Outside rules/, places are Vec2s that are measured in cells.
import math { tau }
import shading { Vec2, direction, floor, noise, random, saturate, smoothstep, vec2 }
import ./rules/animal { Offset, Place, Step, grains_per_cell, last_x, last_y, longest_step }
import ./rules/clay { Cell, Clay, columns, rows, ticks_per_second }

pub const size = vec2(columns, rows)

pub const line_count = 7
pub const line_height = 18.0
pub const first_rule = 9.0

const corner_radius = 17.0

// ## Between the rules' whole numbers and vectors

pub fn vector_of(place: Place) -> Vec2 { vec2(F32(place.x), F32(place.y)) / grains_per_cell }

pub fn place_of(at: Vec2) -> Place {
  grains = at * grains_per_cell
  Place { x: i32(grains.x.to_int_clamped(0, last_x)), y: i32(grains.y.to_int_clamped(0, last_y)) }
}

pub fn vector_of_step(step: Step) -> Vec2 { vec2(F32(step.x), F32(step.y)) / grains_per_cell }

pub fn step_of(vector: Vec2) -> Step { Step { x: offset_of(vector.x), y: offset_of(vector.y) } }

fn offset_of(cells: F32) -> Offset {
  i32((cells * grains_per_cell).round().to_int_clamped(-longest_step, longest_step))
}

pub fn cell_at(at: Vec2) -> Cell {
  at.y.to_int_clamped(0, rows - 1) * columns + at.x.to_int_clamped(0, columns - 1)
}

pub fn middle_of(cell: Cell) -> Vec2 { vec2(F32(cell % columns), F32(cell / columns)) + 0.5 }

pub fn angle_of(heading: u16) -> F32 { F32(heading) * (tau / 65_536) }

pub fn heading_of(angle: F32) -> u16 {
  u16.wrap((angle * (65_536 / tau)).round().to_int_clamped(-1_000_000, 1_000_000))
}

// ## The shape

// How far a place is from the rim. It's negative off the slab.
pub fn inset(at: Vec2) -> F32 {
  from_middle = (at - size / 2).abs()
  share = from_middle / (size / 2)

  // Like a cushion, it bulges at the middle of each side.
  pinch = vec2(share.y * share.y, share.x * share.x) * 2
  beyond = from_middle + pinch - (size / 2 - corner_radius)
  outside = beyond.max(Vec2.zero()).length() + min(max(beyond.x, beyond.y), 0)
  corner_radius - outside - noise(at * 0.06) * 1.3
}

// The number of the ruled line that's nearest to `y`, counting from 0 at the top.
pub fn nearest_rule(y: F32) -> F32 {
  floor((y - first_rule) / line_height + 0.5).clamp(0, line_count)
}

// He ruled the lines by eye, so each one wavers.
pub fn rule_y(rule: F32, x: F32) -> F32 {
  first_rule + rule * line_height + (x * 0.021 + rule * 2.3).sin() * 0.7
}

pub data Thumbprint { center: Vec2, axis: Vec2, radius: F32 }

// A place as seen from the print, squeezed so that the print's oval becomes a circle of radius 1.
pub fn Thumbprint.locate(self, at: Vec2) -> Vec2 {
  offset = at - @center
  vec2(offset.dot(@axis) / 1.3, offset.dot(@axis.perpendicular())) / @radius
}

// The middle of an island stays damp for `seconds`.
pub data Island { center: Vec2, seconds: F32 }

pub data Slab { thumbprints: [Thumbprint; 3], islands: [Island; 3], grain: Vec2 }

pub fn Slab.new(seed: u16) -> Slab {
  first = Int(seed) * 100
  Slab {
    thumbprints: [
      thumbprint_near(vec2(34, 106), first),
      thumbprint_near(vec2(139, 38), first + 10),
      thumbprint_near(vec2(220, 110), first + 20),
    ],
    islands: [
      island_near(vec2(68, 62), first + 30),
      island_near(vec2(132, 90), first + 40),
      island_near(vec2(197, 60), first + 50),
    ],
    grain: jitter(first + 60) * 50,
  }
}

// A random offset, of up to 1 each way. It uses `seed` and the number after it.
pub fn jitter(seed: Int) -> Vec2 { vec2(random(seed), random(seed +% 1)) * 2 - 1 }

fn thumbprint_near(at: Vec2, seed: Int) -> Thumbprint {
  axis = direction(0.7 + random(seed + 2) * 1.7)
  Thumbprint { center: at + jitter(seed) * 6, axis, radius: 12 + random(seed + 3) * 2 }
}

fn island_near(at: Vec2, seed: Int) -> Island {
  Island { center: at + jitter(seed) * 9, seconds: 195 + random(seed + 2) * 25 }
}

pub fn Slab.nearest_thumbprint(self, at: Vec2) -> Thumbprint {
  var nearest = @thumbprints[0]
  for print in @thumbprints {
    if (print.center - at).length_squared() < (nearest.center - at).length_squared() {
      nearest = print
    }
  }

  nearest
}

// ## The water in it

pub fn Slab.fresh_clay(self) -> Clay {
  Clay.new(cell => {
    ticks = @seconds_until_dry(middle_of(cell)) * ticks_per_second
    i32(ticks.to_int_clamped(clay.driest, clay.wettest))
  })
}

// The dryness creeps in from the rim, and then closes around each island and thumbprint.
fn Slab.seconds_until_dry(self, at: Vec2) -> F32 {
  warped = at + vec2(ragged(at + @grain), ragged(at - @grain + 300)) * 15
  var inland: F32 = 0
  for island in @islands {
    inland = max(inland, island.seconds - (warped - island.center).length() * 1.55)
  }

  depth = inset(at) + ragged(at + @grain + 700) * smoothstep(0, 14, inset(at)) * 9
  from_rim = saturate(depth / 44).pow(0.56) * 255 - 22
  in_hollow = 190 - @nearest_thumbprint(at).locate(at).length_squared() * 42
  max(min(inland, from_rim), min(in_hollow, inset(at) * 14 - 12))
}

// Noise from about -1 to 1, with bays and smaller inlets, as a coast has.
fn ragged(at: Vec2) -> F32 {
  noise(at * 0.03) * 1.5 + noise(at * 0.1) * 0.38 + noise(at * 0.3) * 0.12 - 1
}
