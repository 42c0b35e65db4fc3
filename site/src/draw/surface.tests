import gpu
import shading { direction, random }
import ../finger { Stroke }
import ../ground
import ../rules/clay { Clay, Moisture, driest, ticks_per_second }
import ../rules/tablet { Tablet }

type Baking = Int where 1 <= it <= 120
type Age = Int where 0 <= it <= 34

// The clay's color, before it's lit.
type Picture { moisture: gpu.Buffer<Moisture> }

fn Picture.new(of: Clay) -> Picture { Picture { moisture: gpu.Buffer.of(of.moisture) } }

fn Picture.green(self, at: Vec2) -> F32 { clay_color(ground.seconds_left(@moisture, at)).g }

fn Picture.is_dark(self, at: Vec2) -> Bool { @green(at) < (tacky.g + just_dry.g) / 2 }

// Goes around a stroke that was made `age` seconds ago, on clay that had been dry for `baking`.
fn expect_smooth(from: Vec2, way: Vec2, length: F32, baking: Baking, age: Age) {
  stroke = Stroke { from, to: from + way * length }
  var tablet = Tablet(Clay.new(_ => i32(-baking * ticks_per_second)))
  stroke.wet(edit tablet)
  picture =
    Picture(Clay.new(cell => i32(max(tablet.clay.moisture[cell] - age * ticks_per_second, driest))))

  reach = finger.radius * (1 - F32(age) / 36).pow(0.25)
  var palest: F32 = 0, darkest: F32 = 1
  for k in 0..200 {
    afar = stroke.from.mix(stroke.to, 0.5) + direction(F32(k) * 0.0315) * (length / 2 + 6)
    middle = stroke.nearest(afar)
    outward = (afar - middle).normalize_or_zero()
    expect picture.is_dark(middle + outward * (reach - 0.2))
    expect not picture.is_dark(middle + outward * (reach + 0.15))

    beside = picture.green(middle + outward * (reach + 0.4))
    (palest, darkest) = (max(palest, beside), min(darkest, beside))
  }

  // The clay that has only just dried has no teeth either.
  expect palest - darkest < (baked.g - just_dry.g) / 2
}

test "a dab is round, wherever it is and however long the clay has baked" (
  x: u8,
  y: u8,
  baking: Baking,
  age: Age,
) {
  expect_smooth(vec2(F32(x), F32(y)) * 0.137 + 50, vec2(1, 0), 0, baking, age)
}

test "a stroke has smooth sides, at any slant" (slant: u8, baking: Baking, age: Age) {
  expect_smooth(vec2(120.3, 70.6), direction(F32(slant) * 0.025), 40, baking, age)
}

test "whatever the clay holds, dark is within a cell of damp, and pale of dry" (
  amounts: [Moisture; 3],
  seed: u16,
  grain: u8,
) {
  patch = F32(grain % 6 + 1)
  patchy = Clay.new(cell => {
    corner = slab.cell_at((slab.middle_of(cell) / patch).map(floor))
    amounts[(random(corner + seed) * 3).to_int_clamped(0, 2)]
  })

  picture = Picture(patchy)
  for k in 0..300 {
    at = slab.size * (slab.jitter(k * 2) + 1) / 2
    nearby = [vec2(-0.5, -0.5), vec2(-0.5, 0.5), vec2(0.5, -0.5), vec2(0.5, 0.5)]
    expect nearby.any(offset => patchy.is_damp(slab.cell_at(at + offset)) == picture.is_dark(at))
  }
}
