// Stands in for the page in tests of the controls, which are much quicker without a tab.
import shading { Vec2, vec2 }
import ../controls { Controls, move_with_view_held }

// The whole tablet is in view, at 4 pixels to a cell, with 100 pixels of mat on each side of it.
pub fn all_out() -> Controls {
  var controls = Controls()
  controls.resize(vec2(1224, 700), 100)
  controls
}

// A few of these come to about a quarter of a second, on either side or exactly.
pub table Pause | ms: F64 {
  nothing       | 0
  blink         | 1
  short         | 50
  middling      | 125
  long          | 200
  quarter       | 250
}

// A pointer that lands `on_answer` is dropped, as the rest of a double tap.
pub type Spot = on_clay | on_button | on_answer

pub data Pointer { id: Int, is_finger: Bool = true, spot: Spot = :on_clay }

// It hands events to the controls as the page's handlers do, and keeps the strokes that reach the
// clay.
pub data Screen {
  controls: Controls,
  now: F64 = 1000,
  events: Int = 0,
  strokes: List<List<Vec2>> = [],
  is_touched: Bool = false,
}

pub fn Screen.new() -> Screen { Screen { controls: all_out() } }

// Each event is on the tablet, and too far from those before it to pass for a tap.
fn Screen.pixel(self) -> Vec2 {
  vec2(F32(10 + @events % 40), F32(5 + @events / 40 % 24)) * 20
}

// The clay under the latest event.
pub fn Screen.place(self) -> Vec2 { @controls.seen.under(@pixel()) }

fn Screen.event(edit self, pointer: Pointer, button: Int) -> PointerEvent {
  @events += 1
  PointerEvent {
    id: pointer.id,
    touch: pointer.is_finger,
    button,
    x: @pixel().x,
    y: @pixel().y,
    client_y: if pointer.spot == :on_answer { 0 } else { 200 },
    time_stamp: @now,
  }
}

pub fn Screen.press(edit self, pointer: Pointer, button: Int = 0) {
  event = @event(pointer, button)
  if pointer.spot == :on_answer { @controls.note_answer(event) }
  if pointer.spot != :on_button { @controls.press(event) }
  @controls.note_landing(event)
}

// Returns whether it would have moved the view. A move only names a button that has changed.
pub fn Screen.slide(edit self, pointer: Pointer, button: Int = -1) -> Bool {
  event = @event(pointer, button)
  move_with_view_held(edit @controls, event)
}

pub fn Screen.lift(edit self, pointer: Pointer, button: Int = 0) {
  event = @event(pointer, button)
  if pointer.spot != :on_button { @controls.lift(event) }
  @controls.note_lifting(event)
}

pub fn Screen.cancel(edit self, pointer: Pointer) {
  event = @event(pointer, 0)
  if pointer.spot != :on_button { @controls.cancel(event) }
  @controls.note_lifting(event)
}

pub fn Screen.frame(edit self) {
  for touch in @controls.take_touches(@now) {
    if touch is some(place) {
      if not @is_touched { @strokes.push([]) }
      @strokes[@strokes.size - 1].push(place)
    }

    @is_touched = touch is not none
  }
}
