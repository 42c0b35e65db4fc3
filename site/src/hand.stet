// Tells the pointer that paints from those that move the view.
import shading { Vec2 }
import extra/gestures { Motion, Pointers }
import ./finger { Stroke }

// A second finger that lands within this long of the first makes the whole touch a pinch.
const pinch_ms = 250.0

// Water can't be taken back, so a finger's first places are held while it may yet be a pinch.
type Held { landed_at: F64, places: List<Vec2?> = [] }

// `painter` is the id of the pointer that's painting. `touches` has every place that has been
// painted since the last frame, with none for each time that the finger was lifted. `latest`
// is the last that was added to it. `has_painted` doesn't wait for the frame, so that a button
// that's pressed straight after a dab knows of it. `pointers` are those on the canvas, and
// `landings` has the time at which each finger landed that's down anywhere on the page.
pub type Hand {
  pointers: Pointers,
  landings: Map<Int, F64> = Map(),
  painter: Int? = none,
  held: Held? = none,
  touches: List<Vec2?> = [],
  latest: Vec2? = none,
  pub readonly has_painted: Bool = false,
  pub readonly can_paint: Bool = true,
}

pub fn Hand.new() -> Hand { Hand { pointers: Pointers() } }

// Whether any pointer is down, painting or not.
pub fn Hand.is_down(self) -> Bool { @pointers.count() > 0 }

pub fn Hand.is_painting_with(self, pointer_id: Int) -> Bool { @painter == pointer_id }

// One finger or the main button paints. Two fingers or another button move the view. `place` is
// the clay that's under the pointer, if any is in sight there.
pub fn Hand.press(edit self, event: PointerEvent, place: Vec2?) {
  @release_if_due(event.time_stamp)
  if event.touch { @held = none }
  @end_stroke()

  @pointers.press(event)
  if not @can_paint or @pointers.count() > 1 or event.button != 0 { return }
  if event.touch and @is_joining_a_finger(event) { return }
  @painter = event.id
  if event.touch { @held = Held { landed_at: event.time_stamp } }
  @paint(place)
}

fn Hand.is_joining_a_finger(self, event: PointerEvent) -> Bool {
  @landings.any((id, landed_at) => id != event.id and event.time_stamp - landed_at <= pinch_ms)
}

// A finger is half of a pinch wherever it lands, even on a button. If it's too late for that, a
// stroke goes on.
pub fn Hand.note_landing(edit self, event: PointerEvent) {
  if not event.touch { return }
  @landings[event.id] = event.time_stamp
  @release_if_due(event.time_stamp)
  if @held is none or @painter == event.id { return }
  @held = none
  @end_stroke()
}

pub fn Hand.note_lifting(edit self, event: PointerEvent) { _ = @landings.swap_remove(event.id) }

// Returns how the view should move, if it should.
pub fn Hand.move(edit self, event: PointerEvent, place: Vec2?) -> Motion? {
  // A move that only looks, or that's another pointer's, paints nothing.
  claim if result is not none or old @painter != event.id {
    identical(@touches, old @touches) and identical(@held, old @held)
  }

  motion = @pointers.move(event)
  if @painter != event.id { return motion }

  // While one button is down, a browser reports another's press as a move that names it.
  if event.button > 0 { @end_stroke() } else { @paint(place) }
  none
}

// The stroke goes on from wherever the painter moves next, with no line to there.
pub fn Hand.break_stroke(edit self) {
  if @painter is not none { @paint(none) }
}

// The clay has slid under the painter, which is now over `place`. There's no line to there either.
pub fn Hand.resume_at(edit self, place: Vec2?) {
  @break_stroke()
  if @painter is not none { @paint(place) }
}

pub fn Hand.lift(edit self, event: PointerEvent) {
  @pointers.cancel(event)
  if @painter == event.id { @end_stroke() }
}

// The browser cancels a touch that turns out to be a palm, or a swipe of its own.
pub fn Hand.cancel(edit self, event: PointerEvent) {
  @release_if_due(event.time_stamp)
  if @painter == event.id { @held = none }
  @lift(event)
}

// `now` is a frame's time, which is on the same clock as the events' stamps.
pub fn Hand.take_touches(edit self, now: F64) -> List<Vec2?> {
  @release_if_due(now)
  replace(edit @touches, [])
}

pub fn Hand.count_as_painted(edit self) { @has_painted = true }

// Acts as if every pointer had been lifted.
pub fn Hand.let_go(edit self) {
  @end_stroke()
  @pointers = Pointers()
}

// Until the next tablet, every pointer moves the view, even one that's down already.
pub fn Hand.only_look(edit self) {
  (@can_paint, @painter, @held) = (false, none, none)
  @touches.clear()
}

// What was meant for one tablet mustn't land on the next.
pub fn Hand.forget_touches(edit self) {
  @touches.clear()
  (@latest, @has_painted, @can_paint) = (none, false, true)
  if edit @held is some(held) { held.places.clear() }
}

fn Hand.paint(edit self, place: Vec2?) {
  if edit @held is some(held) { held.places.push(place) } else { @land(place) }
}

fn Hand.land(edit self, place: Vec2?) {
  if not @has_painted and place is some(to) {
    @has_painted = Stroke { from: @latest else to, to }.is_on_tablet()
  }

  @latest = place
  @touches.push(place)
}

fn Hand.end_stroke(edit self) {
  @release()
  @painter = none
  @land(none)
}

fn Hand.release_if_due(edit self, now: F64) {
  if @held is some(held) and now - held.landed_at > pinch_ms { @release() }
}

fn Hand.release(edit self) {
  held = @held.take() else return
  for place in held.places { @land(place) }
}
