// Reads a grid of the tablet's cells as a smooth field, for instincts and for shaders.
import gpu
import shading { Vec2, direction, floor, vec2 }
import ./rules/animal { Pose }
import ./rules/clay { Cell, Moisture, ticks_per_second }
import ./slab

// The four cells whose middles surround a place, and how much each one counts there.
pub fn corners(at: Vec2) -> [(Cell, F32); 4] {
  corner = (at - 0.5).map(floor)
  share = at - 0.5 - corner
  [
    (slab.cell_at(corner), (1 - share.x) * (1 - share.y)),
    (slab.cell_at(corner + vec2(1, 0)), share.x * (1 - share.y)),
    (slab.cell_at(corner + vec2(0, 1)), (1 - share.x) * share.y),
    (slab.cell_at(corner + 1), share.x * share.y),
  ]
}

// How long the clay here will stay damp. Once it's dry, this goes on down below zero.
pub fn seconds_left(moisture: gpu.Buffer<Moisture>, at: Vec2) -> F32 {
  var ticks: F32 = 0
  for (cell, weight) in corners(at) { ticks += F32(moisture.items()[cell]) * weight }
  (ticks - 0.5) / ticks_per_second
}

// What an animal feels of the clay under it and a few steps ahead. `inland` is the way to damper
// clay.
pub data Footing { at: Vec2, seconds_left: F32, seconds_ahead: F32, inland: Vec2 }

pub fn footing(moisture: gpu.Buffer<Moisture>, pose: Pose) -> Footing {
  at = slab.vector_of(pose.place)
  ahead = at + direction(slab.angle_of(pose.heading)) * 3
  Footing {
    at,
    seconds_left: seconds_left(moisture, at),
    seconds_ahead: F32(moisture.items()[slab.cell_at(ahead)]) / ticks_per_second,
    inland: vec2(rise(moisture, at, vec2(2.5, 0)), rise(moisture, at, vec2(0, 2.5)))
      .normalize_or_zero(),
  }
}

fn rise(moisture: gpu.Buffer<Moisture>, at: Vec2, reach: Vec2) -> F32 {
  F32(moisture.items()[slab.cell_at(at + reach)] - moisture.items()[slab.cell_at(at - reach)])
}
