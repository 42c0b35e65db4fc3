// The low sun, which lights everything in the picture.
import shading { Rgb, Vec2, Vec3, direction, rgb, saturate }

const sunlight = rgb(1.08, 0.92, 0.72)
const skylight = rgb(0.21, 0.18, 0.21)

// The light that one wall of a hollow throws on the other.
const bounce = rgb(0.24, 0.13, 0.03)

// `toward` points along the ground to the sun, and a ray to it climbs by `rise` for each cell.
pub data Sun { toward: Vec2, rise: F32 }

pub fn Sun.at(bearing: F32) -> Sun { Sun { toward: direction(bearing), rise: 0.42 } }

// The light on a surface that climbs by `slope`, when `exposure` of the sun reaches it.
pub fn Sun.light(self, slope: Vec2, exposure: F32) -> Rgb {
  upright = 1 / (1 + slope.length_squared()).sqrt()
  facing = max(1 - slope.dot(@toward) / @rise, 0) * upright
  sunlight * (facing * exposure) + skylight * upright + bounce * (1 - upright)
}

// The glint of the sun on a wet surface.
pub fn Sun.glint(self, slope: Vec2) -> Rgb {
  halfway = Vec3.of(@toward * 0.5, 1).normalize_or_zero()
  facing = saturate(Vec3.of(slope * -1, 1).normalize_or_zero().dot(halfway))
  sunlight * (facing.powi(70) * 0.3 + facing.powi(14) * 0.035)
}
