// The stroke that's being painted, and the pointers that only move the view. `seen` is always the
// view as it is now.
import shading { Vec2 }
import extra/gestures { Motion, Pointers }
import ./finger { Stroke }
import ./key_finger { KeyFinger }
import ./pinch { Fingers, Landing }
import ./viewpoint { Viewpoint, pixel_at }

type Tip = pointer(id: Int, pixel: Vec2) | keys

// Water can't be taken back, so a finger's first places are held while it may yet be a pinch.
type Held { landing: Landing, places: List<Vec2?> = [] }

// `painted_in` is the view in which it last painted this tablet, if it has.
type Painter { tip: Tip, painted_in: Viewpoint? = none, held: Held? = none }

// `pointers` are those that are down on the canvas. `touches` has every place that has been painted
// since the last frame, with none for each break, and `latest` is the last that was added to it.
// `has_painted` doesn't wait for the frame, so that a button that's pressed straight after a dab
// knows of it.
pub type Hand {
  pointers: Pointers,
  fingers: Fingers = Fingers(),
  pub readonly keyed: KeyFinger = KeyFinger(),
  painter: Painter? = none,
  touches: List<Vec2?> = [],
  latest: Vec2? = none,
  pub readonly has_painted: Bool = false,
  pub readonly can_paint: Bool = true,
}

pub fn Hand.new() -> Hand { Hand { pointers: Pointers() } }

// Whether anything is down on the canvas, painting or not.
pub fn Hand.is_down(self) -> Bool { @pointers.count() > 0 or @is_painting_with_keys() }

pub fn Hand.is_painting_with_keys(self) -> Bool { @painter?.tip is some(:keys) }

fn Hand.is_painting_with(self, event: PointerEvent) -> Bool {
  @painter?.tip is some(:pointer(id, _)) and id == event.id
}

fn tip_of(event: PointerEvent) -> Tip { :pointer(event.id, pixel_at(event.x, event.y)) }

fn landing_of(event: PointerEvent) -> Landing {
  Landing { finger: event.id, time: event.time_stamp }
}

// One finger or the main button paints. Two fingers or another button move the view.
pub fn Hand.press(edit self, event: PointerEvent, seen: Viewpoint) {
  @note_landing(event)
  @end_stroke()
  @pointers.press(event)
  if not @can_paint or @pointers.count() > 1 or event.button != 0 { return }

  held = if event.touch { Held { landing: landing_of(event) } } else { none }
  @painter = Painter { tip: tip_of(event), held }
  @paint_under_tip(seen)
  @settle(event.time_stamp)
}

// Returns how the view should move, if it should.
pub fn Hand.move(edit self, event: PointerEvent, seen: Viewpoint) -> Motion? {
  // A move that only looks, or that's another pointer's, paints nothing.
  claim if result is not none or not old @is_painting_with(event) {
    identical(@touches, old @touches) and identical(@painter, old @painter)
  }

  motion = @pointers.move(event)
  if not @is_painting_with(event) { return motion }

  // While one button is down, a browser reports another's press as a move that names it.
  if event.button > 0 { @end_stroke() } else { @drag(tip_of(event), seen) }
  none
}

pub fn Hand.lift(edit self, event: PointerEvent) {
  @note_lifting(event)
  @pointers.cancel(event)
  if @is_painting_with(event) { @end_stroke() }
}

// The browser cancels a touch that turns out to be a palm, or a swipe of its own.
pub fn Hand.cancel(edit self, event: PointerEvent) {
  @settle(event.time_stamp)
  if @is_painting_with(event) { _ = @take_held() }
  @lift(event)
}

// These two are for a pointer that's anywhere on the page. Hearing of one twice does no harm.
pub fn Hand.note_landing(edit self, event: PointerEvent) {
  if not event.touch { return }
  @fingers.land(landing_of(event))
  @settle(event.time_stamp)
}

pub fn Hand.note_lifting(edit self, event: PointerEvent) { @fingers.lift(event.id) }

// The keyboard's fingertip waits for any pointer that's down, and gives way to any that comes.
pub fn Hand.press_key_finger(edit self, seen: Viewpoint) {
  if not @can_paint or @is_down() { return }
  @painter = Painter { tip: :keys }
  @paint_under_tip(seen)
}

pub fn Hand.nudge_key_finger(edit self, way: Vec2, seen: Viewpoint) {
  @keyed.nudge(way, seen)
  if @is_painting_with_keys() { @drag(:keys, seen) }
}

pub fn Hand.lift_key_finger(edit self) {
  if @is_painting_with_keys() { @end_stroke() }
}

// `now` is a frame's time, which is on the same clock as the events' stamps.
pub fn Hand.take_touches(edit self, now: F64, seen: Viewpoint) -> List<Vec2?> {
  // A tip that's held still sends no event when the view moves.
  if @break_if_view_moved(seen) { @paint_under_tip(seen) }
  @settle(now)
  replace(edit @touches, [])
}

pub fn Hand.count_as_painted(edit self) { @has_painted = true }

// Acts as if everything on the canvas had been lifted.
pub fn Hand.let_go(edit self) {
  @end_stroke()
  @pointers = Pointers()
}

// Until the next tablet, every pointer moves the view, even one that's down already.
pub fn Hand.only_look(edit self) {
  (@can_paint, @painter) = (false, none)
  @touches.clear()
}

// What was meant for one tablet mustn't land on the next.
pub fn Hand.forget_touches(edit self) {
  @touches.clear()
  (@latest, @has_painted, @can_paint) = (none, false, true)
  if edit @painter is some(painter) {
    painter.painted_in = none
    if edit painter.held is some(held) { held.places.clear() }
  }
}

fn Hand.drag(edit self, to: Tip, seen: Viewpoint) {
  _ = @break_if_view_moved(seen)
  if edit @painter is some(painter) { painter.tip = to }
  @paint_under_tip(seen)
}

// Clay that has slid past the tip wasn't stroked, so no line is drawn over it.
fn Hand.break_if_view_moved(edit self, seen: Viewpoint) -> Bool {
  has_moved = @painter?.painted_in is some(before) and before != seen
  if has_moved { @paint(none) }
  has_moved
}

fn Hand.paint_under_tip(edit self, seen: Viewpoint) {
  if edit @painter is some(painter) {
    painter.painted_in = seen
    pixel = match painter.tip {
      :pointer(_, at) => at
      :keys => @keyed.pixel(seen)
    }

    @paint(seen.clay_in_sight(pixel))
  }
}

fn Hand.paint(edit self, place: Vec2?) {
  if edit @painter is some(painter) and edit painter.held is some(held) {
    held.places.push(place)
  } else {
    @deliver(place)
  }
}

fn Hand.deliver(edit self, place: Vec2?) {
  if not @has_painted and place is some(to) {
    @has_painted = Stroke { from: @latest else to, to }.is_on_tablet()
  }

  @latest = place
  @touches.push(place)
}

// Delivers or drops a stroke that's held, once it's known whether that was half of a pinch.
fn Hand.settle(edit self, now: F64) {
  landing = @painter?.held?.landing else return
  match @fingers.judge(landing, now) {
    :too_soon => {}
    :alone => @release()
    :pinching => @painter = none
  }
}

fn Hand.end_stroke(edit self) {
  @release()
  @painter = none
  @deliver(none)
}

fn Hand.release(edit self) {
  held = @take_held() else return
  for place in held.places { @deliver(place) }
}

fn Hand.take_held(edit self) -> Held? {
  if edit @painter is some(painter) { painter.held.take() } else { none }
}
