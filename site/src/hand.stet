// Tells the pointer that paints from those that move the view.
import shading { Vec2 }
import extra/gestures { Motion, Pointers }

// `touches` has every place that has been painted since the last frame, with none for each time
// that the finger was lifted.
pub type Hand {
  pointers: Pointers,
  pub readonly is_painting: Bool = false,
  touches: List<Vec2?> = [],
}

pub fn Hand.new() -> Hand { Hand { pointers: Pointers() } }

// One finger or the main button paints. Two fingers or another button move the view. `place` is
// the clay that's under the pointer.
pub fn Hand.press(edit self, event: PointerEvent, place: Vec2) {
  @pointers.press(event)
  @is_painting = @pointers.count() == 1 and event.button == 0
  @touches.push(if @is_painting { place } else { none })
}

// Returns how the view should move, if it should.
pub fn Hand.move(edit self, event: PointerEvent, place: Vec2) -> Motion? {
  motion = @pointers.move(event)
  if not @is_painting { return motion }
  @touches.push(place)
  none
}

pub fn Hand.lift(edit self, event: PointerEvent) {
  @pointers.cancel(event)
  @is_painting = false
  @touches.push(none)
}

pub fn Hand.take_touches(edit self) -> List<Vec2?> { replace(edit @touches, []) }

// What was meant for one tablet mustn't land on the next.
pub fn Hand.forget_touches(edit self) { @touches.clear() }
