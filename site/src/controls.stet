// What the person is doing with the mouse, the keys or their fingers.
import shading { Vec2, vec2 }
import extra/gestures { Motion }
import ./director { Shot }
import ./hand { Hand }
import ./key_finger
import ./rules/clay { full_bowl }
import ./viewpoint { Viewpoint, pixel_at }

// A press that comes this soon after a click, and this near it, is the rest of a double click.
const double_click_ms = 500.0
const double_click_pixels = 32.0

data Click { pixel: Vec2, time: F64 }

// `answer` is the latest click on a question or the wall.
pub type Controls {
  pub readonly seen: Viewpoint = Viewpoint { window: vec2(1, 1), panel_height: 0 },
  pub readonly is_steering: Bool = false,
  hand: Hand = Hand(),
  answer: Click? = none,
}
  // If the person moves the view, they are steering, and they stay so until the next tablet.
  claim every pub method except [reset, resize, drift] {
    @is_steering or identical(@seen, old @seen)
  }
  claim every pub method except [reset] {
    if old @is_steering { @is_steering }
  }
  // A tablet that's painted stays so.
  claim every pub method except [reset] {
    if old @has_painted() { @has_painted() }
  }

pub fn Controls.new() -> Controls { Controls {} }

pub fn Controls.has_painted(self) -> Bool { @hand.has_painted }

// A finger on the mat can be so near the rim that the clay takes its water.
pub fn Controls.note_bowl(edit self, drops_left: Size) {
  claim @has_painted() == (old @has_painted() or drops_left < full_bowl)

  if drops_left < full_bowl { @hand.count_as_painted() }
}

pub fn Controls.count_as_painted(edit self) {
  claim @has_painted()

  @hand.count_as_painted()
}

pub fn Controls.is_down(self) -> Bool { @hand.is_down() }

pub fn Controls.can_paint(self) -> Bool { @hand.can_paint }

pub fn Controls.only_look(edit self) { @hand.only_look() }

pub fn Controls.let_go(edit self) { @hand.let_go() }

pub fn Controls.reset(edit self) {
  claim not @is_steering and not @has_painted()

  @seen = Viewpoint { window: @seen.window, panel_height: @seen.panel_height }
  @is_steering = false
  @hand.forget_touches()
}

pub fn Controls.resize(edit self, window: Vec2, panel_height: F32) {
  claim @is_steering == old @is_steering

  @seen.resize(window, panel_height)
}

// Goes a `share` of the way to the director's shot. It leaves the view alone once the person has
// moved it, and never slides the clay under a finger.
pub fn Controls.drift(edit self, shot: Shot, share: F32) {
  claim if old @is_steering or old @hand.is_down() { identical(@seen, old @seen) }
  claim @is_steering == old @is_steering

  if @is_steering or @hand.is_down() { return }
  @seen.approach(shot.center, shot.zoom, share)
}

fn Controls.steer(edit self, motion: Motion) {
  to = pixel_at(motion.x, motion.y)
  @seen.drag(to - pixel_at(motion.dx, motion.dy), to, F32(motion.scale))
  @is_steering = true
}

pub fn Controls.zoom_by(edit self, scale: F32) {
  @seen.approach(@seen.center, @seen.zoom * scale, 1)
  @is_steering = true
}

// A question or the wall goes at the first click, so a second would fall on the clay behind it.
pub fn Controls.note_answer(edit self, event: PointerEvent) {
  @answer = Click { pixel: pixel_at(event.client_x, event.client_y), time: event.time_stamp }
}

fn Click.is_repeated_by(self, event: PointerEvent) -> Bool {
  0 <= event.time_stamp - @time <= double_click_ms
    and (pixel_at(event.client_x, event.client_y) - @pixel).length() <= double_click_pixels
}

pub fn Controls.press(edit self, event: PointerEvent) {
  if @answer is some(click) and click.is_repeated_by(event) { return }
  @hand.press(event, @seen)
}

pub fn Controls.move(edit self, event: PointerEvent) {
  if @hand.move(event, @seen) is some(motion) { @steer(motion) }
}

pub fn Controls.lift(edit self, event: PointerEvent) { @hand.lift(event) }

pub fn Controls.cancel(edit self, event: PointerEvent) { @hand.cancel(event) }

// These two hear of every pointer on the page, where the others only hear of those on the canvas.
pub fn Controls.note_landing(edit self, event: PointerEvent) { @hand.note_landing(event) }

pub fn Controls.note_lifting(edit self, event: PointerEvent) { @hand.note_lifting(event) }

pub fn Controls.take_touches(edit self, now: F64) -> List<Vec2?> { @hand.take_touches(now, @seen) }

pub fn Controls.turn_wheel(edit self, event: PointerEvent) {
  @steer(gestures.wheel(event, always_zooms: true))
}

pub fn Controls.press_key(edit self, event: KeyEvent) {
  // No button has a use for these keys, so they work wherever the focus is.
  for_view = KeyEvent { ..event, target_is_self: true }
  if gestures.key(for_view, @seen.window.x, @seen.window.y) is some(motion) { @steer(motion) }
}

// Space presses the keyboard's fingertip down. The arrows move it while it's down, or with Shift.
// Returns whether the key was one of those.
pub fn Controls.use_key_finger(edit self, event: KeyEvent) -> Bool {
  if not @can_paint() or event.ctrl or event.alt or event.meta { return false }
  if event.key == " " {
    @hand.press_key_finger(@seen)
    return true
  }

  way = key_finger.way_of(event.key) else return false
  if not event.shift and not @hand.is_painting_with_keys() { return false }
  @hand.nudge_key_finger(way, @seen)
  true
}

pub fn Controls.lift_key_finger(edit self) { @hand.lift_key_finger() }

pub fn Controls.key_finger_pixel(self) -> Vec2 { @hand.keyed.pixel(@seen) }
