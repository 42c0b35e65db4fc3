// The viewer's fingertip, which wets the clay from the bowl and leaves a trail for herds to follow.
import shading { Vec2, saturate, vec2 }
import ./rules/clay { Moisture, columns, rows, ticks_per_second }
import ./rules/tablet { Tablet, is_only_wetted }
import ./slab

pub const radius = 5.5

// In cells. A move that's shorter than this has no direction that's worth following.
pub const tremor = 1.5

// The middle of a stroke stays damp for this long, and its edges for less.
const soak_seconds = 36.0

// In cells.
const longest_piece = 2.0

// This goes from 0 for clay that's as soft as the middle of a stroke, to 1 for clay that's dry.
pub fn firmness(moisture: Moisture) -> F32 {
  saturate(1 - F32(moisture) / (soak_seconds * ticks_per_second))
}

// A straight piece of the finger's path. Its ends are the same if the finger is resting.
pub data Stroke { from: Vec2, to: Vec2 }

pub fn Stroke.nearest(self, at: Vec2) -> Vec2 {
  span = @to - @from
  @from + span * saturate((at - @from).dot(span) / max(span.length_squared(), 0.001))
}

// Whether the middle of the finger passes over the tablet, even if both ends are on the mat.
pub fn Stroke.is_on_tablet(self) -> Bool {
  count = max((@to - @from).length().ceil().to_int_clamped(), 1)
  for k in 0..=count {
    if slab.inset(@from.mix(@to, F32(k) / F32(count))) >= 0 { return true }
  }

  false
}

// It goes a little at a time, so that if the bowl runs out, the water is where the stroke began.
pub fn Stroke.wet(self, edit tablet: Tablet) {
  claim is_only_wetted(old tablet, tablet)

  count = ((@to - @from).length() / longest_piece).ceil().to_int_clamped(1, columns)
  step = (@to - @from) / F32(count)
  for k in 0..count {
    from = @from + step * F32(k)
    Stroke { from, to: from + step }.wet_all_at_once(edit tablet)
  }
}

fn Stroke.wet_all_at_once(self, edit tablet: Tablet) {
  claim is_only_wetted(old tablet, tablet)

  (low, high) = (@from.min(@to) - radius, @from.max(@to) + radius)
  for y in low.y.to_int_clamped(0, rows - 1)..=high.y.to_int_clamped(0, rows - 1) {
    for x in low.x.to_int_clamped(0, columns - 1)..=high.x.to_int_clamped(0, columns - 1) {
      at = vec2(F32(x), F32(y)) + 0.5
      soak = 1 - ((at - @nearest(at)).length() / radius).powi(4)
      if soak <= 0 { continue }

      // Water runs off the rim, so that no animal is led over it.
      ticks = soak * saturate(slab.inset(at) / 3 - 0.5) * soak_seconds * ticks_per_second
      tablet.wet(y * columns + x, i32(ticks.to_int_clamped(0, clay.wettest)))
    }
  }
}
