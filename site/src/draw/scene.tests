import shading { gray }
import ./dampness { Wetness }

// How bright a color looks on the screen.
fn brightness(color: Rgb, uv: Vec2) -> F32 {
  shown = expose(color, uv).to_srgb()
  shown.r * 0.3 + shown.g * 0.59 + shown.b * 0.11
}

// How far an imprint that takes away light stands out from the flat clay around it.
fn contrast(fire: Fire, seconds_dry: F32, imprint: Rgb, uv: Vec2) -> F32 {
  raw = surface.clay_color(Wetness { damp_share: 0, seconds_left: -seconds_dry, seconds_dry })
  bare = fire.color(raw) * Sun.at(sun_bearing).light(Vec2.zero(), 1)
  brightness(bare, uv) - brightness(bare * fire.deepen(imprint), uv)
}

test "an imprint is at least as clear in terracotta as it was in dry clay" {
  (seconds_dry, uv) = (F32(each(0, 8, 30)), vec2(F32(each(0..=2)) / 2, 0.5))
  for twentieths in 3..20 {
    imprint = gray(F32(twentieths) / 20)
    expect contrast(Fire.after(firing_ticks), seconds_dry, imprint, uv)
      >= contrast(Fire.after(0), seconds_dry, imprint, uv)
  }
}
