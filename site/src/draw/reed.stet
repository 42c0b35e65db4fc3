// The boy's reed. He is out of sight above it, so all that shows of him is the shadow of his hand.
import gpu
import graphics { RenderPass }
import shading {
  Quad, Rgba, Vec2, Vec3, direction, mix, noise, rgb, saturate, smoothstep, srgb, vec2, white,
}
import ./light { Sun }

const length = 46.0
const cane = srgb(0xa08c4c)
const smear = srgb(0x6b4028)
const shade = rgb(0.36, 0.36, 0.46)

// `lean` points from the tip toward his hand, and `height` is how far the tip is above the clay.
data Reed { tip: Vec2, lean: Vec2, height: F32 }

pub fn draw(edit pass: RenderPass, tip: Vec3, sun: Sun, pixel_size: F32) {
  reed = Reed {
    tip: tip.xy(),
    lean: direction(0.75 + tip.x * 0.002 + tip.z * 0.012),
    height: tip.z,
  }

  pass.fill_with_alpha(
    :multiply,
    pixel => white.mix(shade, reed.shadow(pixel.position_2d(), sun)).opaque(),
  )
  pass.draw_quads(
    gpu.Buffer.of([reed]),
    :alpha,
    held => Quad.stroke(held.tip, held.tip + held.lean * length, 6),
    (pixel, held) => held.color(pixel.position_2d(), sun, pixel_size),
  )
}

// The reed fades out as he lifts it away.
fn Reed.presence(self) -> F32 { smoothstep(30, 12, @height) }

// It rises toward the viewer, so it widens and blurs along its length.
fn Reed.color(self, at: Vec2, sun: Sun, pixel_size: F32) -> Rgba {
  (along, aside) = ((at - @tip).dot(@lean), @lean.cross(at - @tip))
  half_width = min(along * 0.55, 1.2 + along * 0.03)
  blur = pixel_size + saturate(along / length).powi(3) * 1.6
  coverage =
    smoothstep(-blur, blur, half_width - aside.abs()) * smoothstep(length, length * 0.7, along)

  // The end is whittled to an edge, and the rest is round.
  across = (aside / max(half_width, 0.1)).clamp(-1, 1)
  slope = @lean.perpendicular()
    * -mix(across.sign() * 0.5, across * 0.9, smoothstep(7, 10, along - across.abs() * 3))
  fibers = 0.8
    + noise(vec2(along * 0.1, across * 7)) * 0.3
    - smoothstep(0.6, 0, (along - 24 + across * across * 0.5).abs()) * 0.45
  color = smear.mix(cane, smoothstep(2, 7, along + noise(vec2(along, across * 4)) * 2)) * fibers
  (color * sun.light(slope, 1) + sun.glint(slope)).with_alpha(coverage * @presence())
}

fn Reed.shadow(self, at: Vec2, sun: Sun) -> F32 {
  axis = (@lean - sun.toward * 3).normalize_or_zero()
  offset = at - @tip + sun.toward * (@height / sun.rise)
  local = vec2(offset.dot(axis), axis.cross(offset))
  blur = 0.2 + max(local.x, 0) * 0.02 + @height * 0.1
  smoothstep(blur, -blur, from_hand(local)) * mix(1, 0.62, saturate(local.x / 70)) * @presence()
}

// The distance to the outline of a hand that holds a reed along the x axis.
fn from_hand(at: Vec2) -> F32 {
  reed = from_limb(at, vec2(1, 0), vec2(84, 0), 1.1)
  forefinger = min(
    from_limb(at, vec2(44, -3), vec2(56, -13), 3.4),
    from_limb(at, vec2(56, -13), vec2(74, -13), 4.4),
  )
  thumb = from_limb(at, vec2(47, 4), vec2(72, 12), 4)
  palm = from_limb(at, vec2(78, -3), vec2(88, 6), 14)
  arm = from_limb(at, vec2(92, 8), vec2(400, 150), 11)
  min(min(reed, forefinger), min(thumb, min(palm, arm)))
}

fn from_limb(at: Vec2, from: Vec2, to: Vec2, radius: F32) -> F32 {
  along = saturate((at - from).dot(to - from) / (to - from).length_squared())
  (at - from.mix(to, along)).length() - radius
}
