import shading { Vec2 }
import ./testing/stand_in { Pause, Pointer, Screen, Spot }

const first_finger = Pointer { id: 0 }

// What passes between one event and the next.
data Gap { pause: Pause, has_frame: Bool }

// What fingers go on to do once there have been two. `which` picks one of those that are down.
type Fumble = slide(which: u8) | lift(which: u8) | add

type Ending = lifted | canceled | joined(then: List<(Gap, Fumble)>)

// All that happens from when a first pointer lands until the last one has lifted.
data Gesture { before: Gap, is_finger: Bool, slides: List<Gap>, last: Gap, ending: Ending }

fn pass(edit screen: Screen, gap: Gap) {
  screen.now += gap.pause.ms
  if gap.has_frame { screen.frame() }
}

// A second finger joins the first. From then on each slide moves the view, and no finger rests on
// the clay for a herd to follow.
fn join(edit screen: Screen, fumbles: [(Gap, Fumble)]) {
  var down: List<Pointer> = [first_finger, Pointer { id: 1 }]
  screen.press(down[1])
  for k, (gap, fumble) in fumbles {
    pass(edit screen, gap)
    expect not (gap.has_frame and screen.is_touched)
    match fumble {
      :slide(which) => expect screen.slide(down[which % down.size])
      :lift(which) => if down.size > 1 { screen.lift(down.remove(which % down.size)) }
      :add => {
        down.push(Pointer { id: k + 2 })
        screen.press(Pointer { id: k + 2 })
      }
    }
  }

  for pointer in down { screen.lift(pointer) }
}

test "a first pointer paints its whole stroke, unless it began a pinch or was canceled as soon" (
  gestures: List<Gesture>,
) {
  var screen = Screen(), painted = List<List<Vec2>>()
  for gesture in gestures {
    pass(edit screen, gesture.before)
    first = Pointer { ..first_finger, is_finger: gesture.is_finger }
    screen.press(first)
    landed = screen.now
    var stroke: List<Vec2> = [screen.place()]
    for gap in gesture.slides {
      pass(edit screen, gap)
      is_due = not gesture.is_finger or screen.now - landed > 250
      if gap.has_frame and is_due { expect screen.strokes == painted + [stroke] }
      expect not screen.slide(first)
      stroke.push(screen.place())
    }

    pass(edit screen, gesture.last)
    is_withdrawn =
      gesture.is_finger and gesture.ending is not :lifted and screen.now - landed <= 250
    if not is_withdrawn { painted.push(stroke) }
    match gesture.ending {
      :lifted => screen.lift(first)
      :canceled => screen.cancel(first)
      :joined(fumbles) => join(edit screen, fumbles)
    }
  }

  screen.frame()
  expect screen.strokes == painted and not screen.is_touched
  expect screen.controls.has_painted() == not painted.is_empty()
}

test "a second finger is in time at a quarter of a second, and late just after" {
  (ms, strokes) = each((250.0, 0), (251.0, 1))
  var screen = Screen()
  screen.press(first_finger)
  screen.now += ms
  if each(true, false) { screen.frame() }
  join(edit screen, [])
  screen.frame()
  expect screen.strokes.size == strokes
}

// `which` picks one of the fingers that are down.
type Fingering = land(Spot) | lift(which: u8) | pause(Pause) | frame

data Touch { pointer: Pointer, time: F64, place: Vec2 }

test "fingers that land together paint nothing, wherever they are, and a lone one still paints" (
  steps: List<Fingering>,
) {
  var screen = Screen(), down = List<Touch>(), painters = List<Touch>()
  for id, step in steps {
    match step {
      :land(spot) => {
        pointer = Pointer { id, spot }
        screen.press(pointer)
        touch = Touch { pointer, time: screen.now, place: screen.place() }
        partners = down.filter(other => screen.now - other.time <= 250)
        painters.retain(painter => not partners.has(painter))
        is_alone = partners.is_empty() and down.all(other => other.pointer.spot != :on_clay)
        if is_alone and spot == :on_clay { painters.push(touch) }
        down.push(touch)
      }
      :lift(which) => if not down.is_empty() { screen.lift(down.remove(which % down.size).pointer) }
      :pause(pause) => screen.now += pause.ms
      :frame => screen.frame()
    }
  }

  screen.now += 1000
  screen.frame()
  expect screen.strokes.flat_map(stroke => stroke) == painters.map(painter => painter.place)
  expect screen.controls.has_painted() == not painters.is_empty()
}
