import ./draw/relief
import ./finger { Stroke }
import ./lesson { Lesson }
import ./rules/clay { Clay }
import ./rules/tablet { Tablet }
import ./slab
import ./testing/stand_in { all_out }

const close_up = Shot { center: vec2(100, 60), zoom: 4 }
const elsewhere = Shot { center: vec2(180, 90), zoom: 3 }

fn opened() -> Controls {
  var controls = Controls()
  controls.resize(vec2(1000, 700), 100)
  controls.drift(close_up, 1)
  controls
}

fn is_near(one: Vec2, other: Vec2) -> Bool { (one - other).length() < 0.01 }

fn Controls.shows(self, shot: Shot) -> Bool {
  is_near(@seen.center, shot.center) and (@seen.zoom - shot.zoom).abs() < 0.01
}

// The places that have been painted, once any that were held back are due.
fn Controls.painted(edit self) -> List<Vec2> { @take_touches(1000).filter_map(touch => touch) }

// The lines that the finger has drawn on the clay, as the lesson would join its places up.
fn Controls.lines(edit self) -> List<Stroke> {
  var lines = List<Stroke>(), last: Vec2? = none
  for touch in @take_touches(1000) {
    if touch is some(to) { lines.push(Stroke { from: last else to, to }) }
    last = touch
  }

  lines
}

// Returns whether the move steered the view, which is then put back for the next.
pub fn move_with_view_held(edit controls: Controls, event: PointerEvent) -> Bool {
  before = copy controls.seen
  controls.move(event)
  controls.seen = before
  replace(edit controls.is_steering, false)
}

type Look = wheel | button | arrow | right_drag | pinch

fn Controls.look(edit self, way: Look) {
  match way {
    :wheel => @turn_wheel(PointerEvent { x: 300, y: 200, dy: -100 })
    :button => @zoom_by(2)
    :arrow => @press_key(KeyEvent { key: "ArrowLeft", target_is_self: true })
    :right_drag => {
      @press(PointerEvent { x: 300, y: 200, button: 2 })
      @move(PointerEvent { x: 400, y: 250 })
      @lift(PointerEvent { x: 400, y: 250, button: 2 })
    }
    :pinch => {
      for id in 1..=2 {
        @press(PointerEvent { id, touch: true, x: F64(id) * 200, y: 200 })
      }

      @move(PointerEvent { id: 2, touch: true, x: 600, y: 200 })
      for id in 1..=2 { @lift(PointerEvent { id, touch: true }) }
    }
  }
}

test "each way of looking paints nothing, and takes the view over until the next tablet" {
  var controls = opened()
  expect controls.shows(close_up) and not controls.is_steering

  controls.look(each(Look.all))
  expect not controls.shows(close_up) and controls.is_steering
  expect controls.painted().is_empty() and not controls.has_painted()

  chosen = copy controls.seen
  controls.drift(elsewhere, 1)
  expect controls.seen == chosen

  controls.reset()
  controls.drift(elsewhere, 1)
  expect controls.shows(elsewhere)
}

test "the wheel zooms in and out around the pointer" {
  var controls = opened()
  held = controls.seen.under(vec2(300, 200))
  controls.look(:wheel)
  expect controls.seen.zoom > 4.2 and is_near(controls.seen.under(vec2(300, 200)), held)

  controls.turn_wheel(PointerEvent { x: 300, y: 200, dy: 100 })
  expect controls.shows(close_up)

  for _ in 0..50 {
    controls.turn_wheel(PointerEvent { x: 300, y: 200, dy: 100 })
  }

  expect controls.shows(Shot { center: slab.size / 2, zoom: 1 })
}

test "the buttons double and halve the zoom, from 1 to 10" {
  var controls = all_out()
  for (scale, zooms) in [(2.0, [2.0, 4, 8, 10, 10]), (0.5, [5.0, 2.5, 1.25, 1, 1])] {
    for zoom in zooms {
      controls.zoom_by(F32(scale))
      expect (F64(controls.seen.zoom) - zoom).abs() < 0.0001
    }
  }
}

test "the right button drags the clay along" {
  var controls = opened()
  held = controls.seen.under(vec2(300, 200))
  controls.look(:right_drag)
  expect is_near(controls.seen.under(vec2(400, 250)), held)
}

// A browser reports a mouse's later presses and releases as moves that name the button. Its other
// moves name -1.
test "the right button ends a stroke, and the rest of that drag moves the view" {
  var controls = opened()
  (a, b) = (controls.seen.under(vec2(300, 200)), controls.seen.under(vec2(400, 250)))
  controls.press(PointerEvent { x: 300, y: 200 })
  for button in [-1, 2, 0] { controls.move(PointerEvent { x: 400, y: 250, button }) }
  controls.move(PointerEvent { x: 600, y: 300, button: -1 })
  controls.lift(PointerEvent { x: 600, y: 300, button: 2 })
  expect controls.lines() == [Stroke { from: a, to: a }, Stroke { from: a, to: b }]
  expect is_near(controls.seen.under(vec2(600, 300)), b)

  moved = copy controls.seen
  controls.press(PointerEvent { x: 300, y: 200 })
  controls.move(PointerEvent { x: 400, y: 250, button: -1 })
  expect controls.painted() == [moved.under(vec2(300, 200)), moved.under(vec2(400, 250))]
  expect controls.seen == moved
}

test "the director waits while a stroke is painted, and then goes on" {
  (touch, pen) = each((false, false), (true, false), (false, true))
  var controls = opened()
  (from, to) = (controls.seen.under(vec2(300, 200)), controls.seen.under(vec2(400, 250)))
  controls.press(PointerEvent { touch, pen, x: 300, y: 200 })
  controls.drift(elsewhere, 0.5)
  controls.move(PointerEvent { touch, pen, x: 400, y: 250 })
  expect controls.shows(close_up) and controls.painted() == [from, to]

  controls.lift(PointerEvent { touch, pen, x: 400, y: 250 })
  controls.drift(elsewhere, 1)
  expect controls.shows(elsewhere) and not controls.is_steering
}

test "a view at the tablet's edge stays within it when the window widens" {
  var controls = opened()
  for _ in 0..30 { controls.look(:arrow) }
  edge = controls.seen.under(Vec2.zero()).x
  controls.resize(vec2(2000, 700), 100)
  expect edge < 0 and (controls.seen.under(Vec2.zero()).x - edge).abs() < 0.01
}

test "the director also waits for fingers that rest on the clay and don't paint" {
  var controls = opened()
  for id in 1..=2 {
    controls.press(PointerEvent { id, touch: true, x: F64(id) * 200, y: 200 })
  }

  for id in 1..=2 {
    controls.drift(elsewhere, 0.5)
    expect controls.shows(close_up)
    controls.lift(PointerEvent { id, touch: true })
  }

  controls.drift(elsewhere, 1)
  expect controls.shows(elsewhere)
}

test "an arrow key that's pressed during a stroke draws no line" {
  var controls = opened()
  controls.press(PointerEvent { x: 300, y: 200 })
  for _ in 0..3 { controls.look(:arrow) }
  controls.move(PointerEvent { x: 301, y: 200 })
  lengths = controls.lines().map(line => (line.to - line.from).length())
  expect lengths.size == 2 and lengths.all(length => length < 1)
}

// What can happen between two moves of a pointer that's painting.
type Meanwhile =
  | key(Key)
  | scroll(i8)
  | zoom(is_in: Bool)
  | resize(wider: u8, taller: u8, panel: u8)
  | drift

table Key | key_name: Text {
  left    | "ArrowLeft"
  down    | "ArrowDown"
  closer  | "+"
  all_out | "0"
}

fn Controls.undergo(edit self, event: Meanwhile) {
  match event {
    :key(key) => @press_key(KeyEvent { key: key.key_name, target_is_self: true })
    :scroll(turn) => @turn_wheel(PointerEvent { x: 700, y: 100, dy: F64(turn) })
    :zoom(is_in) => @zoom_by(if is_in { 2 } else { 0.5 })
    :resize(wider, taller, panel) => @resize(vec2(F32(wider), F32(taller)) + 700, F32(panel))
    :drift => @drift(elsewhere, 0.5)
  }
}

test "a stroke only follows the pointer's own moves, whatever moves the view meanwhile" (
  touch: Bool,
  moves: List<(List<Meanwhile>, u8, u8)>,
) {
  var controls = opened()
  controls.press(PointerEvent { touch, x: 300, y: 200 })
  var to = controls.seen.under(vec2(300, 200))
  var drawn: List<Stroke> = [Stroke { from: to, to }]
  for (events, x, y) in moves {
    before = copy controls.seen
    for event in events { controls.undergo(event) }
    controls.move(PointerEvent { touch, x: F64(x), y: F64(y) })

    // It goes on unbroken if the clay has stayed put, and otherwise begins again.
    from = copy to
    to = controls.seen.under(vec2(F32(x), F32(y)))
    drawn.push(Stroke { from: if controls.seen == before { from } else { to }, to })
  }

  expect controls.lines() == drawn
}

test "a click on the bowl doesn't wet the clay that's hidden behind it" {
  var controls = opened()
  controls.press(PointerEvent { x: 56, y: 650 })
  controls.lift(PointerEvent { x: 56, y: 650 })
  expect controls.painted().is_empty() and not controls.has_painted()
}

test "a pointer paints wherever the clay is in sight, and not behind the panel or out of the window" (
  touch: Bool,
  first: (u8, u8),
  rest: List<(u8, u8)>,
) {
  var controls = opened(), drawn = List<Stroke>(), last: Vec2? = none
  for k, (across, down) in [first] + rest {
    (x, y) = (F32(across) * 5 - 100, F32(down) * 4 - 100)
    event = PointerEvent { touch, x, y }
    if k == 0 { controls.press(event) } else { controls.move(event) }

    is_in_sight = 0 <= x <= 1000 and 0 <= y <= 600
    to = controls.seen.under(vec2(x, y))
    if is_in_sight { drawn.push(Stroke { from: last else to, to }) }
    last = if is_in_sight { to } else { none }
  }

  expect controls.lines() == drawn and controls.shows(close_up)
}

fn Controls.key(edit self, key: Text, shift: Bool = false) -> Bool {
  @use_key_finger(KeyEvent { key, shift })
}

test "Shift and the arrows aim without painting, and with Space held the arrows draw" {
  var controls = opened()
  expect not controls.key("ArrowLeft") and controls.key("ArrowLeft", shift: true)
  expect controls.lines().is_empty()

  // A key that's held repeats.
  for key in [" ", " ", "ArrowUp", "ArrowRight"] { expect controls.key(key) }
  controls.drift(elsewhere, 1)
  controls.lift_key_finger()
  expect not controls.key("ArrowDown")

  path = [vec2(98, 60), vec2(98, 60), vec2(98, 58), vec2(100, 58)]
  lines = controls.lines()
  expect lines.size == 3 and controls.shows(close_up) and not controls.hand.is_down()
  for k, line in lines {
    expect is_near(line.from, path[k]) and is_near(line.to, path[k + 1])
  }
}

test "Space with Ctrl, Alt or Meta doesn't press the fingertip down" {
  var controls = opened()
  (ctrl, alt, meta) = each((true, false, false), (false, true, false), (false, false, true))
  expect not controls.use_key_finger(KeyEvent { key: " ", ctrl, alt, meta })
  expect not controls.is_down() and controls.painted().is_empty() and not controls.has_painted()
}

test "the keyboard's fingertip stays in sight" {
  var controls = opened()
  key = each("ArrowLeft", "ArrowRight", "ArrowUp", "ArrowDown")
  for _ in 0..50 { expect controls.key(key, shift: true) }
  controls.resize(vec2(400, 300), 100)
  expect controls.key(" ") and controls.painted().size == 1
}

test "a pointer takes over from the keyboard's fingertip, and the keys don't disturb its stroke" {
  var controls = opened()
  expect controls.key(" ")
  controls.press(PointerEvent { x: 300, y: 200 })
  expect controls.key(" ") and controls.key("ArrowUp", shift: true)
  controls.lift_key_finger()
  controls.move(PointerEvent { x: 400, y: 250 })

  (from, to) = (controls.seen.under(vec2(300, 200)), controls.seen.under(vec2(400, 250)))
  expect controls.lines()[1..] == [Stroke { from, to: from }, Stroke { from, to }]
  expect controls.shows(close_up)
}

test "a dab paints the tablet before any frame, by any pointer or the keyboard, until the next one" {
  var controls = opened()
  if each((false, false), (true, false), (false, true), none) is some((touch, pen)) {
    controls.press(PointerEvent { touch, pen, x: 300, y: 200 })
    controls.lift(PointerEvent { touch, pen, x: 300, y: 200 })
  } else {
    expect controls.key("ArrowUp", shift: true) and not controls.has_painted()
    expect controls.key(" ")
  }

  expect controls.has_painted()
  controls.reset()
  expect not controls.has_painted() and controls.painted().is_empty()
}

fn Controls.drag(edit self, path: [(Int, Int)]) {
  for k, (x, y) in path {
    event = PointerEvent { x: F64(x), y: F64(y) }
    if k == 0 { @press(event) } else { @move(event) }
    _ = @take_touches(0)
  }

  @lift(PointerEvent {})
}

test "the mat doesn't count as painted, but a stroke from mat to mat across the tablet does" {
  var controls = all_out()
  controls.drag([(20, 20), (95, 300), (20, 580)])
  controls.drag([(1200, 300)])

  // This one goes round behind the panel.
  controls.drag([(20, 300), (600, 650), (1200, 300)])
  controls.note_bowl(full_bowl)
  expect not controls.has_painted()

  controls.drag([(20, 300), (1200, 300)])
  expect controls.has_painted()
}

test "a dab on the mat that wets the rim has painted the tablet" {
  var controls = all_out(), tablet = Tablet(Clay.new(_ => 0))
  controls.press(PointerEvent { x: 98, y: 300 })
  expect not controls.has_painted()

  for at in controls.painted() { Stroke { from: at, to: at }.wet(edit tablet) }
  controls.note_bowl(tablet.clay.bowl)
  expect controls.has_painted()
}

test "a tablet can count as painted with no stroke, as for a tipped bowl, until the next one" {
  var controls = all_out()
  controls.count_as_painted()
  expect controls.has_painted() and controls.painted().is_empty()

  controls.reset()
  expect not controls.has_painted()
}

test "a press just after an answer paints unless it's both within half a second and close by" {
  (ms, aside, touch) = (each(0.0, 500.0, 501.0), each(0.0, 32.0, 33.0), each(false, true))
  var controls = opened()
  controls.note_answer(PointerEvent { client_x: 300, client_y: 200, time_stamp: 100 })

  // The answer may have begun a fresh tablet.
  if each(false, true) { controls.reset() }
  x = 300 + aside
  event = PointerEvent { touch, x, y: 200, client_x: x, client_y: 200, time_stamp: 100 + ms }
  controls.press(event)
  controls.move(PointerEvent { ..event, x: x + 20 })
  controls.lift(event)
  expect controls.painted().size == if ms > 500 or aside > 32 { 2 } else { 0 }
  expect not controls.is_steering and not controls.is_down()
}

test "once a tablet is in the kiln, a finger that was painting and any new one only move the view" {
  var controls = opened()
  is_touch = each(false, true)
  controls.press(PointerEvent { touch: is_touch, x: 300, y: 200 })
  controls.only_look()
  for _ in 0..2 {
    before = controls.seen.center
    controls.move(PointerEvent { touch: is_touch, x: 400, y: 200 })
    controls.lift(PointerEvent { touch: is_touch, x: 400, y: 200 })
    expect controls.seen.center.x < before.x
    expect not controls.use_key_finger(KeyEvent { key: " " })
    controls.press(PointerEvent { touch: is_touch, x: 300, y: 200 })
  }

  expect controls.painted().is_empty()
  controls.lift(PointerEvent { touch: is_touch, x: 300, y: 200 })
  controls.reset()
  controls.press(PointerEvent { touch: is_touch, x: 300, y: 200 })
  expect controls.painted().size == 1
}

test "a stroke that's under way when the wall opens ends there, and its pointer does no more" {
  var controls = opened()
  is_touch = each(false, true)
  controls.press(PointerEvent { touch: is_touch, x: 300, y: 200 })
  controls.let_go()
  controls.move(PointerEvent { touch: is_touch, x: 400, y: 200 })
  expect controls.painted() == [controls.seen.under(vec2(300, 200))]
  expect controls.shows(close_up) and not controls.is_down()
}

// A lesson whose clay is dry all over, so the boy can't write on it.
fn dry_lesson() -> Lesson {
  var dried = Lesson(1)
  dried.hand_in()
  while not dried.tablet.clay.is_all_dry() { dried.tick() }
  dried
}

// Runs the lesson at ten frames a second, as the page does.
fn Controls.play(edit self, edit played: Lesson, frames: Int) {
  for _ in 0..frames {
    for place in @take_touches(1000) { played.touch(place) }
    for _ in 0..3 { played.tick() }
  }
}

fn water_at(played: Lesson, at: Vec2) -> Int {
  clay.drops(played.tablet.clay.moisture[slab.cell_at(at)])
}

fn small_window() -> Controls {
  var controls = Controls()
  controls.resize(vec2(792, 534), 98)
  controls
}

test "a mouse that's held still while the arrow keys cross the tablet wets what's under it now" {
  set_time_limit(20m)
  var controls = small_window(), played = dry_lesson()
  for _ in 0..2 { controls.zoom_by(2) }
  for _ in 0..20 { controls.look(:arrow) }
  began = controls.seen.under(vec2(170, 220))
  controls.press(PointerEvent { x: 170, y: 220 })
  controls.play(edit played, 1)
  expect water_at(played, began) > 0

  has_frames_between = each(false, true)
  for _ in 0..35 {
    controls.press_key(KeyEvent { key: "ArrowRight" })
    if has_frames_between { controls.play(edit played, 1) }
  }

  reached = controls.seen.under(vec2(170, 220))
  controls.play(edit played, 10)
  expect reached.x - began.x > 150 and water_at(played, reached) > 0
  controls.play(edit played, 390)
  expect water_at(played, reached) > 0 and water_at(played, began) == 0
  for k in 0..=200 {
    expect relief.furrow(played.terrain, began.mix(reached, F32(k) / 200)) == 0
  }
}

test "the keyboard's fingertip wets what's under its ring once the view has zoomed, and no more" {
  set_time_limit(20m)
  var controls = small_window(), played = dry_lesson()
  for _ in 0..30 { expect controls.key("ArrowUp", shift: true) }
  ring = controls.key_finger_pixel()
  began = controls.seen.under(ring)
  expect controls.key(" ")
  controls.play(edit played, 1)
  soaked = water_at(played, began)

  for _ in 0..2 { controls.press_key(KeyEvent { key: "+" }) }
  controls.play(edit played, 10)
  expect water_at(played, controls.seen.under(ring)) > 0
  expect water_at(played, began) == soaked - 30 > 0
}

type Painter = mouse | finger | keys

// It's another pointer that hovers.
type Beat = meanwhile(Meanwhile) | move(across: u8, down: u8) | hover | frame

fn Controls.place_at(self, pixel: Vec2) -> Vec2? {
  room = @seen.window - vec2(0, @seen.panel_height)
  if 0 <= pixel.x <= room.x and 0 <= pixel.y <= room.y { @seen.under(pixel) } else { none }
}

test "at each frame a stroke rests on the clay in sight under its pointer, and has left no other" (
  painter: Painter,
  beats: List<Beat>,
) {
  var controls = opened(), pointed = vec2(500, 300), resting: Vec2? = none
  touch = painter == :finger
  if painter == :keys {
    expect controls.key(" ")
  } else {
    controls.press(PointerEvent { touch, x: 500, y: 300 })
  }

  // These are the dabs and lines that the pointer has made since the last frame.
  var made = List<Stroke>()
  for beat in [Beat.frame] + beats + [:frame] {
    if painter == :keys { pointed = controls.key_finger_pixel() }
    from = controls.place_at(pointed)
    match beat {
      :meanwhile(event) => controls.undergo(event)
      :move(across, down) => if painter == :keys {
        expect controls.key(if across < down { "ArrowDown" } else { "ArrowRight" })
        pointed = controls.key_finger_pixel()
      } else {
        pointed = vec2(F32(across) * 5, F32(down) * 4) - 100
        controls.move(PointerEvent { touch, x: pointed.x, y: pointed.y })
      }
      :hover => controls.move(PointerEvent { id: 7, x: 10, y: 10, button: -1 })
      :frame => {}
    }

    if beat is :move(_, _) | :frame and controls.place_at(pointed) is some(to) {
      made.extend([Stroke { from: to, to }, Stroke { from: from else to, to }])
    }

    if beat is not :frame { continue }
    for place in controls.take_touches(1000) {
      if place is some(to) { expect made.has(Stroke { from: resting else to, to }) }
      resting = place
    }

    expect resting == controls.place_at(pointed)
    made.clear()
  }
}

test "a pointer that's held still doesn't paint a fresh tablet, though the view goes back" {
  var controls = opened()
  controls.press(PointerEvent { x: 300, y: 200 })
  controls.reset()
  expect controls.painted().is_empty() and not controls.has_painted()
}
