// Where each species likes to go, when nothing is chasing it.
import shading { Vec2, direction, floor, mix, noise, smoothstep, vec2 }
import ./ground { Footing }
import ./slab { Slab, Thumbprint }
import ./species { leader_interval, quirk }

// About how many seconds into a lesson the thumbprints become islands.
const pools_cut_off = 130.0

// Hoofed animals circle the damp clay. Each herd has its own distance from the shore, and its own
// meanders.
pub fn roam(footing: Footing, index: Size, time: F32, shape: Slab) -> Vec2 {
  herd_number = F32(u32.wrap(index) / leader_interval)
  favorite =
    8 + smoothstep(30, 0, time) * 70 + noise(vec2(herd_number * 0.23, time * 0.025)).powi(2) * 110
  drift = ((favorite - footing.seconds_left) / 40).clamp(-0.45, 0.3)
  meander = noise(footing.at * 0.045 + vec2(time * 0.06, 0)) * 2 - 1
  course =
    (footing.inland.perpendicular() + footing.inland * drift).rotate(direction(meander * 0.8))
  course + out_of_the_pool(footing.at, shape)
}

fn out_of_the_pool(at: Vec2, shape: Slab) -> Vec2 {
  pool = shape.nearest_thumbprint(at)
  (at - pool.center).normalize_or_zero() * (smoothstep(1.35, 0.95, pool.locate(at).length()) * 2.5)
}

// Geese walk in files beside the nearest ruled line. They go left above it and right below it, and
// turn back at the shore.
pub fn file(footing: Footing, index: Size, is_going_left: Bool, shape: Slab) -> Vec2 {
  is_at_shore = footing.seconds_ahead < 20 and footing.inland.x.abs() > 0.3
  goes_left = if is_at_shore { footing.inland.x < 0 } else { is_going_left }
  way: F32 = if goes_left { -1 } else { 1 }
  lane = slab.rule_y(slab.nearest_rule(footing.at.y), footing.at.x)
    + way * (1 + floor(quirk(index, 3) * 1.4) * 1.7)
  vec2(way, ((lane - footing.at.y) * 0.7).clamp(-1.6, 1.6)) * 2.5
    + out_of_the_pool(footing.at, shape) * 2
}

// Early shoals share out the thumbprints, and later ones only have time to reach the nearest.
fn home_pool(at: Vec2, index: Size, time: F32, shape: Slab) -> Thumbprint {
  if time > pools_cut_off - 30 { return shape.nearest_thumbprint(at) }
  shape.thumbprints[u32.wrap(index) / 400 % 3]
}

// Fish make for a thumbprint, and each circles it along a ridge of its own.
pub fn shoal(footing: Footing, index: Size, time: F32, shape: Slab) -> Vec2 {
  pool = home_pool(footing.at, index, time, shape)
  inside = pool.locate(footing.at)

  // Once the thumbprints are cut off, fish that are still on their way join the stampede.
  if time > pools_cut_off and inside.length() > 1.4 { return roam(footing, index, time, shape) }

  outward =
    (pool.axis * (inside.x / 1.3) + pool.axis.perpendicular() * inside.y).normalize_or_zero()
  ridge = quirk(index, 3).sqrt() * mix(0.75, 1, noise(inside + vec2(time * 0.4, 0)))
  outward.perpendicular() * -1 + outward * ((ridge - inside.length()) * 2).clamp(-2, 1)
}
