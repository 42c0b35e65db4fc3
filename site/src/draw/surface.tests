import gpu
import shading { direction, random }
import ../finger { Stroke }
import ../rules/clay { Clay, Moisture, driest, ticks_per_second }
import ../rules/tablet { Tablet }
import ./dampness { Dampness }

type Baking = Int where 1 <= it <= 120
type Age = Int where 0 <= it <= 34

// The clay's color, before it's lit.
type Picture { damp: Dampness }

fn Picture.new(of: Clay) -> Picture { Picture { damp: Dampness(gpu.Buffer.of(of.moisture)) } }

fn Picture.green(self, at: Vec2) -> F32 { clay_color(@damp.in_pixel(at, 0)).g }

fn Picture.is_dark(self, at: Vec2) -> Bool { @damp.in_pixel(at, 0).damp_share > 0.5 }

// Whether the dark patch ends here, give or take a quarter of a cell.
fn Picture.has_edge(self, at: Vec2, outward: Vec2) -> Bool {
  @is_dark(at - outward * 0.25) and not @is_dark(at + outward * 0.25)
}

fn after(age: Age, wetted: Clay) -> Clay {
  Clay.new(cell => i32(max(wetted.moisture[cell] - age * ticks_per_second, driest)))
}

// How far from a stroke's middle the clay is still damp.
fn reach_after(age: Age) -> F32 { finger.radius * (1 - F32(age) / 36).pow(0.25) }

// Goes around a stroke that was made `age` seconds ago, on clay that had been dry for `baking`.
fn expect_smooth(from: Vec2, way: Vec2, length: F32, baking: Baking, age: Age) {
  stroke = Stroke { from, to: from + way * length }
  var tablet = Tablet(Clay.new(_ => i32(-baking * ticks_per_second)))
  stroke.wet(edit tablet)
  picture = Picture(after(age, tablet.clay))

  reach = reach_after(age)
  var palest: F32 = 0, darkest: F32 = 1
  for k in 0..200 {
    afar = stroke.from.mix(stroke.to, 0.5) + direction(F32(k) * 0.0315) * (length / 2 + 6)
    middle = stroke.nearest(afar)
    outward = (afar - middle).normalize_or_zero()
    expect picture.has_edge(middle + outward * reach, outward)

    beside = picture.green(middle + outward * (reach + 0.4))
    (palest, darkest) = (max(palest, beside), min(darkest, beside))
  }

  // The clay that has only just dried has no teeth either.
  expect palest - darkest < (baked.g - just_dry.g) / 2
}

test "a dab is round, wherever it is and however long the clay has baked" (
  x: u8,
  y: u8,
  baking: Baking,
  age: Age,
) {
  expect_smooth(vec2(F32(x), F32(y)) * 0.137 + 50, vec2(1, 0), 0, baking, age)
}

test "a stroke has smooth sides, at any slant" (slant: u8, baking: Baking, age: Age) {
  expect_smooth(vec2(120.3, 70.6), direction(F32(slant) * 0.025), 40, baking, age)
}

test "a dab that overlaps an older one leaves both round" {
  age: Age = each(2, 10, 20, 30)
  first = vec2(50.3, 50.6)
  second = first + direction(F32(each(0..6))) * 5
  var tablet = Tablet(Clay.new(_ => driest))
  Stroke { from: first, to: first }.wet(edit tablet)
  tablet = Tablet(after(age, tablet.clay))
  Stroke { from: second, to: second }.wet(edit tablet)
  picture = Picture(tablet.clay)

  // The corners where they meet are filled in, over about two cells.
  dabs = [(first, reach_after(age)), (second, reach_after(0))]
  for k in 0..200 {
    ((center, reach), (other, other_reach)) = (dabs[k % 2], dabs[1 - k % 2])
    outward = direction(F32(k) * 0.0315)
    at = center + outward * reach
    if (at - other).length() > other_reach + 2 { expect picture.has_edge(at, outward) }
  }
}

test "whatever the clay holds, dark is within a cell of damp, and pale of dry" (
  amounts: [Moisture; 3],
  seed: u16,
  grain: u8,
) {
  patch = F32(grain % 6 + 1)
  patchy = Clay.new(cell => {
    corner = slab.cell_at((slab.middle_of(cell) / patch).map(floor))
    amounts[(random(corner + seed) * 3).to_int_clamped(0, 2)]
  })

  picture = Picture(patchy)
  for k in 0..300 {
    at = slab.size * (slab.jitter(k * 2) + 1) / 2
    nearby = [vec2(-0.5, -0.5), vec2(-0.5, 0.5), vec2(0.5, -0.5), vec2(0.5, 0.5)]
    expect nearby.any(offset => patchy.is_damp(slab.cell_at(at + offset)) == picture.is_dark(at))
  }
}
