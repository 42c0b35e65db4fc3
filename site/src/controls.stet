// What the person is doing with the mouse, the keys or their fingers.
import shading { Vec2, vec2 }
import extra/gestures { Motion }
import ./director { Shot }
import ./hand { Hand }
import ./viewpoint { Viewpoint }

pub var seen = Viewpoint { window: vec2(1, 1), panel_height: 0 }

// Once the person has moved the view, the director leaves it alone.
pub var is_steering = false
var hand = Hand()

fn pixel_at(x: F64, y: F64) -> Vec2 { vec2(F32(x), F32(y)) }

pub fn reset() {
  @seen = Viewpoint { window: @seen.window, panel_height: @seen.panel_height }
  @is_steering = false
  @hand.forget_touches()
}

pub fn resize(window: Vec2, panel_height: F32) {
  @seen.window = window.max(vec2(1, 1))
  @seen.panel_height = panel_height
}

// Goes a `share` of the way to the director's shot, but never slides the clay under a finger.
pub fn drift(shot: Shot, share: F32) {
  @seen.approach(shot.center, shot.zoom, if @is_steering or @hand.is_painting { 0 } else { share })
}

fn steer(motion: Motion) {
  to = pixel_at(motion.x, motion.y)
  @seen.drag(to - pixel_at(motion.dx, motion.dy), to, F32(motion.scale))
  @is_steering = true
}

pub fn zoom_by(scale: F32) {
  @seen.approach(@seen.center, @seen.zoom * scale, 1)
  @is_steering = true
}

fn clay_under(event: PointerEvent) -> Vec2 { @seen.under(pixel_at(event.x, event.y)) }

pub fn press(event: PointerEvent) { @hand.press(event, clay_under(event)) }

pub fn move(event: PointerEvent) {
  if @hand.move(event, clay_under(event)) is some(motion) { steer(motion) }
}

pub fn lift(event: PointerEvent) { @hand.lift(event) }

pub fn take_touches(now: F64) -> List<Vec2?> { @hand.take_touches(now) }

pub fn turn_wheel(event: PointerEvent) { steer(gestures.wheel(event, always_zooms: true)) }

pub fn press_key(event: KeyEvent) {
  if gestures.key(event, @seen.window.x, @seen.window.y) is some(motion) { steer(motion) }
}
