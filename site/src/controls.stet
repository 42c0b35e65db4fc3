// What the person is doing with the mouse, the keys or their fingers.
import shading { Vec2, vec2 }
import extra/gestures { Motion, Pointers }
import ./director { Shot }
import ./viewpoint { Viewpoint }

pub var seen = Viewpoint { window: vec2(1, 1) }

// Once the person has moved the view, the director leaves it alone.
pub var is_steering = false
var pointers = Pointers()
var is_painting = false

// Every place that the finger has been since the last frame, with none for each time it was lifted.
var touches: List<Vec2?> = []

fn pixel_at(x: F64, y: F64) -> Vec2 { vec2(F32(x), F32(y)) }

pub fn reset() {
  @seen = Viewpoint { window: @seen.window }
  (@is_steering, @touches) = (false, [])
}

pub fn resize(window: Vec2) { @seen.window = window.max(vec2(1, 1)) }

// Goes a `share` of the way to the director's shot, but never slides the clay under a finger.
pub fn drift(shot: Shot, share: F32) {
  @seen.approach(shot.center, shot.zoom, if @is_steering or @is_painting { 0 } else { share })
}

fn steer(motion: Motion) {
  to = pixel_at(motion.x, motion.y)
  @seen.drag(to - pixel_at(motion.dx, motion.dy), to, F32(motion.scale))
  @is_steering = true
}

pub fn zoom_by(scale: F32) {
  @seen.approach(@seen.center, @seen.zoom * scale, 1)
  @is_steering = true
}

// One finger or the main button paints. Two fingers or another button move the view.
pub fn press(event: PointerEvent) {
  @pointers.press(event)
  @is_painting = @pointers.count() == 1 and event.button == 0
  note_touch(event)
}

pub fn move(event: PointerEvent) {
  motion = @pointers.move(event)
  if @is_painting { note_touch(event) } else if motion is some(drag) { steer(drag) }
}

pub fn lift(event: PointerEvent) {
  @pointers.cancel(event)
  @is_painting = false
  note_touch(event)
}

fn note_touch(event: PointerEvent) {
  @touches.push(if @is_painting { @seen.under(pixel_at(event.x, event.y)) } else { none })
}

pub fn take_touches() -> List<Vec2?> { replace(edit @touches, []) }

pub fn turn_wheel(event: PointerEvent) { steer(gestures.wheel(event, always_zooms: true)) }

pub fn press_key(event: KeyEvent) {
  if gestures.key(event, @seen.window.x, @seen.window.y) is some(motion) { steer(motion) }
}
