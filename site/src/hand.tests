import shading { vec2 }

// Two or three of these come to about a quarter of a second, on either side or exactly.
table Pause | ms: F64 {
  nothing   | 0
  blink     | 1
  short     | 50
  middling  | 125
  long      | 200
}

// What passes between one event and the next.
data Gap { pause: Pause, has_frame: Bool }

// What fingers go on to do once there have been two. `which` picks one of those that are down.
type Fumble = slide(which: u8) | lift(which: u8) | add

type Ending = lifted | canceled | joined(then: List<(Gap, Fumble)>)

// All that happens from when a first pointer lands until the last one has lifted.
data Gesture { before: Gap, is_finger: Bool, slides: List<Gap>, last: Gap, ending: Ending }

// Stands in for the page, and keeps the strokes that reach the clay.
type Screen {
  hand: Hand = Hand(),
  now: F64 = 1000,
  events: Int = 0,
  strokes: List<List<Vec2>> = [],
  is_touched: Bool = false,
}

// No two events are at the same place, and all are on the tablet.
fn Screen.place(self) -> Vec2 { vec2(20 + F32(@events) / 256, 72) }

fn Screen.event(edit self, id: Int, is_finger: Bool = true) -> PointerEvent {
  @events += 1
  PointerEvent { id, touch: is_finger, x: F64(@events) * 20, time_stamp: @now }
}

fn Screen.press(edit self, id: Int, is_finger: Bool = true) {
  event = @event(id, is_finger: is_finger)
  @hand.press(event, @place())
}

// Returns whether the view moved.
fn Screen.slide(edit self, id: Int, is_finger: Bool = true) -> Bool {
  event = @event(id, is_finger: is_finger)
  @hand.move(event, @place()) is not none
}

fn Screen.lift(edit self, id: Int, is_finger: Bool = true) {
  event = @event(id, is_finger: is_finger)
  @hand.lift(event)
}

fn Screen.cancel(edit self, id: Int, is_finger: Bool) {
  event = @event(id, is_finger: is_finger)
  @hand.cancel(event)
}

fn Screen.frame(edit self) {
  for touch in @hand.take_touches(@now) {
    if touch is some(place) {
      if not @is_touched { @strokes.push([]) }
      @strokes[@strokes.size - 1].push(place)
    }

    @is_touched = touch is not none
  }
}

fn Screen.pass(edit self, gap: Gap) {
  @now += gap.pause.ms
  if gap.has_frame { @frame() }
}

// A second finger joins the first. From then on each slide moves the view, and no finger rests on
// the clay for a herd to follow.
fn Screen.pinch(edit self, fumbles: [(Gap, Fumble)]) {
  var down: List<Int> = [0, 1]
  @press(1)
  for k, (gap, fumble) in fumbles {
    @pass(gap)
    expect not (gap.has_frame and @is_touched)
    match fumble {
      :slide(which) => expect @slide(down[which % down.size])
      :lift(which) => if down.size > 1 { @lift(down.remove(which % down.size)) }
      :add => {
        down.push(k + 2)
        @press(k + 2)
      }
    }
  }

  for id in down { @lift(id) }
}

test "a first pointer paints its whole stroke, unless it began a pinch or was canceled as soon" (
  gestures: List<Gesture>,
) {
  var screen = Screen {}, painted = List<List<Vec2>>()
  for gesture in gestures {
    screen.pass(gesture.before)
    screen.press(0, is_finger: gesture.is_finger)
    landed = screen.now
    var stroke: List<Vec2> = [screen.place()]
    for gap in gesture.slides {
      screen.pass(gap)
      is_due = not gesture.is_finger or screen.now - landed > 250
      if gap.has_frame and is_due { expect screen.strokes == painted + [stroke] }
      expect not screen.slide(0, is_finger: gesture.is_finger)
      stroke.push(screen.place())
    }

    screen.pass(gesture.last)
    is_withdrawn =
      gesture.is_finger and gesture.ending is not :lifted and screen.now - landed <= 250
    if not is_withdrawn { painted.push(stroke) }
    match gesture.ending {
      :lifted => screen.lift(0, is_finger: gesture.is_finger)
      :canceled => screen.cancel(0, gesture.is_finger)
      :joined(fumbles) => screen.pinch(fumbles)
    }
  }

  screen.frame()
  expect screen.strokes == painted and not screen.is_touched
  expect screen.hand.has_painted == not painted.is_empty()
}

test "a second finger is in time at a quarter of a second, and late just after" {
  (ms, strokes) = each((250.0, 0), (251.0, 1))
  var screen = Screen {}
  screen.press(0)
  screen.now += ms
  if each(true, false) { screen.frame() }
  screen.pinch([])
  screen.frame()
  expect screen.strokes.size == strokes
}

// A pen's barrel and eraser are buttons too.
table Button | number: Int {
  main       | 0
  middle     | 1
  right      | 2
  back       | 3
  eraser     | 5
}

// Presses a button that's up, or lets go of one that's down. A browser only reports the first press
// and the last release as such, and the others as moves that name the button.
fn Screen.toggle(edit self, button: Button, edit down: Set<Button>) {
  event = PointerEvent { ..@event(0, is_finger: false), button: button.number }
  if down.has(button) { _ = down.swap_remove(button) } else { _ = down.add(button) }
  if down.is_empty() {
    @hand.lift(event)
  } else if down.size == 1 and down.has(button) {
    @hand.press(event, @place())
  } else {
    _ = @hand.move(event, @place())
  }
}

// Each step is a button's press or release, or else a move.
test "a drag paints while the main button has been the only one down, and otherwise only looks" (
  steps: List<Button?>,
) {
  var screen = Screen {}, down = Set<Button>(), painted = List<List<Vec2>>(), is_painting = false
  for step in steps {
    if step is some(button) {
      is_painting = button == :main and down.is_empty()
      screen.toggle(button, edit down)
      if is_painting { painted.push([screen.place()]) }
    } else {
      event = PointerEvent { ..screen.event(0, is_finger: false), button: -1 }
      has_looked = screen.hand.move(event, screen.place()) is not none
      expect has_looked == (not down.is_empty() and not is_painting)
      if is_painting { painted[painted.size - 1].push(screen.place()) }
    }

    screen.frame()
    expect screen.strokes == painted and screen.is_touched == is_painting
    expect screen.hand.is_down() == not down.is_empty()
  }
}

test "a fresh tablet gets none of what a finger drew on the last one" {
  var screen = Screen {}
  screen.press(0)
  screen.hand.forget_touches()
  expect not screen.slide(0)
  slid_to = screen.place()
  screen.lift(0)
  screen.frame()
  expect screen.strokes == [[slid_to]]
}

test "a mouse that hovers, or is let go over the clay, doesn't affect a finger's stroke" {
  var screen = Screen {}
  screen.press(0)
  landed_on = screen.place()
  expect not screen.slide(1, is_finger: false)
  screen.lift(1, is_finger: false)
  expect not screen.slide(0)
  slid_to = screen.place()
  screen.lift(0)
  screen.frame()
  expect screen.strokes == [[landed_on, slid_to]]
}
