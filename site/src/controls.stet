// What the person is doing with the mouse, the keys or their fingers.
import shading { Vec2, vec2 }
import extra/gestures { Motion, Pointers }
import ./director { Shot }
import ./viewpoint { Viewpoint }

pub var seen = Viewpoint { window: vec2(1, 1) }

// Once the person has moved the view, the director leaves it alone.
var is_steering = false
var pointers = Pointers()

fn pixel_at(x: F64, y: F64) -> Vec2 { vec2(F32(x), F32(y)) }

pub fn resize(window: Vec2) { @seen.window = window.max(vec2(1, 1)) }

// Goes a `share` of the way to the director's shot.
pub fn drift(shot: Shot, share: F32) {
  @seen.approach(shot.center, shot.zoom, if @is_steering { 0 } else { share })
}

fn steer(motion: Motion) {
  to = pixel_at(motion.x, motion.y)
  @seen.drag(to - pixel_at(motion.dx, motion.dy), to, F32(motion.scale))
  @is_steering = true
}

pub fn press(event: PointerEvent) { @pointers.press(event) }

pub fn move(event: PointerEvent) {
  if @pointers.move(event) is some(motion) { steer(motion) }
}

pub fn lift(event: PointerEvent) { @pointers.cancel(event) }

pub fn turn_wheel(event: PointerEvent) { steer(gestures.wheel(event, always_zooms: true)) }

pub fn press_key(event: KeyEvent) {
  if gestures.key(event, @seen.window.x, @seen.window.y) is some(motion) { steer(motion) }
}
