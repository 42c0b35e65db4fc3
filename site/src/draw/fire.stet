// What the kiln does to the look of the clay.
import shading { Rgb, Vec2, noise, rgb, saturate, smoothstep, srgb, white }
import ../kiln { drying_ticks, firing_ticks }
import ../rules/clay { ticks_per_second }
import ../slab

const terracotta = srgb(0xcc7854)
const dull_red = rgb(0.55, 0.035, 0.004)
const bright_orange = rgb(2.2, 0.62, 0.06)

// Both run from 0 to 1. `progress` is how far the clay has turned to terracotta.
pub data Fire { glow: F32, progress: F32 }

// It's hottest as the last of the clay dries.
pub fn Fire.after(ticks: Size) -> Fire {
  (now, dry) = (F32(ticks), F32(drying_ticks))
  Fire {
    glow: smoothstep(0, dry, now) * smoothstep(firing_ticks, dry + ticks_per_second / 2, now),
    progress: smoothstep(dry, dry + ticks_per_second, now),
  }
}

pub fn Fire.color(self, raw: Rgb) -> Rgb { raw.mix(terracotta, @progress) }

// Dry clay glows, and most of all at the rim and down in its `hollows`.
pub fn Fire.shine(self, lit: Rgb, at: Vec2, dryness: F32, hollows: F32) -> Rgb {
  if @glow == 0 { return lit }
  heat = noise(at * 0.04) * 0.4 + smoothstep(24, 0, slab.inset(at)) * 0.25 + hollows
  ember = dull_red.mix(bright_orange, saturate(heat * @glow))
  lit.mix(lit * 0.3 + ember, @glow * dryness)
}

// Terracotta is darker than dry clay, so its imprints are deepened to stay as clear.
pub fn Fire.deepen(self, imprint: Rgb) -> Rgb { imprint * white.mix(imprint, @progress * 0.6) }
